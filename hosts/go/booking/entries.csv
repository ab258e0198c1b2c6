id,airport,minutes,cancels,inbound_carrier,outbound_carrier,inbound_terminal,outbound_terminal,origin,inbound_status,first_date,last_date,note
zza-default,ZZA,60,,,,,,,,,,
bus-to-3,ZZA,90,,,,,3,,,,,
within-3,ZZA,45,,,,3,3,,,,,
qx-express,ZZA,35,,QX,QX,,,,,,,QX escorts its own passengers
passports,ZZA,100,,,,,,,international,,,Passport control
precleared,ZZA,,passports,,,,,ZZP,,,,Passports are checked before boarding at ZZP
no-passports,ZZA,never,,,,2,,,international,,,Terminal 2 has no passport control
precleared-2,ZZA,,no-passports,,,,,ZZP,,,,
express-closed,ZZA,,qx-express,,,,,,,2027-07-01,2027-07-14,The escort lane is being rebuilt
zzb-default,ZZB,40,,,,,,,,,,
