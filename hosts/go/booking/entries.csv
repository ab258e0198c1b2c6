id,airport,minutes,cancels,inbound_carrier,outbound_carrier,inbound_terminal,outbound_terminal,inbound_flight,outbound_flight,first_date,last_date,note
zza-default,ZZA,60,,,,,,,,,,
bus-to-3,ZZA,90,,,,,3,,,,,
within-3,ZZA,45,,,,3,3,,,,,
qx-express,ZZA,35,,QX,QX,,,,,,,QX escorts its own passengers
qx-long-haul,ZZA,75,,QX,,,,800-899,,,,Passport control
express-closed,ZZA,,qx-express,,,,,,,2027-07-01,2027-07-14,The escort lane is being rebuilt
zzb-default,ZZB,40,,,,,,,,,,
