# Enough Time to Connect

A library of airports' minimum connection times, for a booking site that's written in Go.
