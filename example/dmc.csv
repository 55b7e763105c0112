Flood situation report (made-up figures),,,,
Agency,As of,දිස්ත්‍රික්කය,Families,People
#org,#date,#adm2+name,#affected+hh,#affected+ind
DMC,2025-11-28 09:00,මන්නාරම,900,"3,100"
DMC,2025-11-29 09:00,මන්නාරම,"1,200","4,300"
DMC,2025-11-29 09:00,කිලිනොච්චිය,300,
