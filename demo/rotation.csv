board,from_seconds,to_seconds,sponsor
1,0,300,Guaraná Sabiá
2,0,300,Café Serra Azul
3,0,300,Banco Tucano
4,0,150,Banco Tucano
4,150,300,Café Serra Azul
5,0,300,Café Serra Azul
6,0,300,Guaraná Sabiá
