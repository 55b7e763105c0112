District,District code,Division,Division code,Status,District's affected families,Division's affected families,District's affected people,Division's affected people,Basis for affected families,Source for affected families,Date for affected families,Conflicts for affected families,Last known affected families,Basis for affected people,Source for affected people,Date for affected people,Conflicts for affected people,Last known affected people,Left out
"#adm2+name+i_en","#adm2+code","#adm3+name+i_en","#adm3+code","#status","#affected+hh+district","#affected+hh+division","#affected+ind+district","#affected+ind+division","#status+affected+hh","#meta+source+affected+hh","#date+affected+hh","#meta+conflicts+affected+hh","#meta+last_known+affected+hh","#status+affected+ind","#meta+source+affected+ind","#date+affected+ind","#meta+conflicts+affected+ind","#meta+last_known+affected+ind","#meta+left_out"
Kilinochchi,KIL,,,reported,375,,,,partial sum: 2 of 4 divisions,Relief Team,2025-11-30,,,not reported,,,,,
Kilinochchi,KIL,Karachchi,KIL1,reported,,280,,,reported,Relief Team (relief.csv row 6),2025-11-30,,,not reported,,,,,
Kilinochchi,KIL,Kandawalai,KIL2,not reported,,,,,not reported,,,,,not reported,,,,,
Kilinochchi,KIL,Poonakary,KIL3,reported,,95,,,reported,Relief Team (relief.csv row 7),2025-11-30,,,not reported,,,,,
Kilinochchi,KIL,Pachchilaipalli,KIL4,not reported,,,,,not reported,,,,,not reported,,,,,
Mannar,MAN,,,overdue,,,,,overdue,,,,1200 on 2025-11-29T09:00 from DMC (dmc.csv row 5),overdue,,,,4300 on 2025-11-29T09:00 from DMC (dmc.csv row 5),
Mannar,MAN,Mannar Town,MAN1,not reported,,,,,not reported,,,,,not reported,,,,,
Mannar,MAN,Manthai West,MAN2,not reported,,,,,not reported,,,,,not reported,,,,,
Mannar,MAN,Madhu,MAN3,overdue,,,,,overdue,,,,150 on 2025-11-29 from Relief Team (relief.csv row 3),not reported,,,,,
Mannar,MAN,Nanattan,MAN4,overdue,,,,,overdue,,,,0 on 2025-11-29 from Relief Team (relief.csv row 4),not reported,,,,,
Mannar,MAN,Musali,MAN5,not reported,,,,,not reported,,,,,not reported,,,,,
