DS division,Households,Visited,Team
#adm3+name,#affected+hh,#date,#org
மடு,150,2025-11-29,Relief Team
Nanaddan,0,2025-11-29,Relief Team
முசலி,,2025-11-29,Relief Team
கரைச்சி,280,2025-11-30,Relief Team
Pooneryn,95,2025-11-30,Relief Team
