7,500 frames of 320x180 at 25 fps: 300 seconds

Boards
Board  Frames   Pixels  Widest  Tallest   Area  Closeness
1        2338  1829523     160       16  1.36%       0.57
2        3929  3139739     160       16  1.39%       0.52
3        4501  3598619     160       16  1.39%       0.61
4        4920  3668944     160       16  1.29%       0.49
5        3914  3066782     160       16  1.36%       0.61
6        2926  2193263     160       16  1.30%       0.57

Qualifying appearances
Sponsor          Appearances  Frames   Pixels   Area  Closeness
Banco Tucano              16    2341  4387039  3.25%       0.60
Café Serra Azul           22    5289  7281334  2.39%       0.55
Guaraná Sabiá             17    1547  2545290  2.86%       0.62

Screen time, in seconds
Sponsor          Promised   Earned  Shortfall  Too small  Too short
Banco Tucano      110.000   93.640     16.360     99.440      5.000
Café Serra Azul    90.000  211.560      0.000     36.080      0.720
Guaraná Sabiá      65.000   61.880      3.120    135.960      3.680

Next match, in seconds
Sponsor             Owed  Slots  Forecast  Uncovered
Banco Tucano     126.360     24   147.248      0.000
Café Serra Azul   90.000     16   166.304      0.000
Guaraná Sabiá     68.120     20    84.192      0.000
