// The details of a connection. Each is numbered along one axis of a point or a region.

pub const count = 9

pub type Axis = Int where 0 <= it < count

// The searches try the axes in this order, so changing it can change the example in a tie's error.
pub const inbound_carrier: Axis = 0
pub const outbound_carrier: Axis = 1
pub const inbound_terminal: Axis = 2
pub const outbound_terminal: Axis = 3
pub const inbound_flight: Axis = 4
pub const outbound_flight: Axis = 5
pub const date: Axis = 6

// An airport, its country and its flight's status share an axis, since they aren't independent.
pub const origin: Axis = 7
pub const destination: Axis = 8
