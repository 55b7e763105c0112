District code,District,දිස්ත්‍රික්කය,மாவட்டம்,Division code,Division,කොට්ඨාසය,பிரிவு,Also spelled
#adm2+code,#adm2+name+i_en,#adm2+name+i_si,#adm2+name+i_ta,#adm3+code,#adm3+name+i_en,#adm3+name+i_si,#adm3+name+i_ta,#adm3+name+alt
KIL,Kilinochchi,කිලිනොච්චිය,கிளிநொச்சி,KIL1,Karachchi,කරච්චි,கரைச்சி,
KIL,Kilinochchi,කිලිනොච්චිය,கிளிநொச்சி,KIL2,Kandawalai,කණ්ඩාවලෙයි,கண்டாவளை,Kandavalai
KIL,Kilinochchi,කිලිනොච්චිය,கிளிநொச்சி,KIL3,Poonakary,පූනකරි,பூநகரி,Pooneryn
KIL,Kilinochchi,කිලිනොච්චිය,கிளிநொச்சி,KIL4,Pachchilaipalli,පච්චිලෙයිපල්ලි,பச்சிலைப்பள்ளி,
MAN,Mannar,මන්නාරම,மன்னார்,MAN1,Mannar Town,මන්නාරම් නගරය,மன்னார் நகரம்,
MAN,Mannar,මන්නාරම,மன்னார்,MAN2,Manthai West,මාන්තෙයි බටහිර,மாந்தை மேற்கு,
MAN,Mannar,මන්නාරම,மன்னார்,MAN3,Madhu,මඩු,மடு,Madu
MAN,Mannar,මන්නාරම,மன்னார்,MAN4,Nanattan,නානාට්ටාන්,நானாட்டான்,Nanaddan
MAN,Mannar,මන්නාරම,மன்னார்,MAN5,Musali,මුසලි,முசலி,
