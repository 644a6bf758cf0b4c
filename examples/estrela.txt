(D1234/27 NOTAMN
Q) LPPC/QRTCA/IV/BO/W/000/030/4015N00727W007
A) LPPC B) 2708130100 C) 2708142300
D) DAILY 2200-0200
E) FIRE FIGHTING IN SERRA DA ESTRELA WI AREA
401500N 0073500W - 402000N 0072500W - 401000N 0072000W - 401500N 0073500W.
F) SFC G) 3000FT AGL)
