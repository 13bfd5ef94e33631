sponsor,promised_seconds,min_area_percent,min_seconds
Banco Tucano,110,1,2
Café Serra Azul,90,0.5,1
Guaraná Sabiá,65,1.5,2
