;;; A few words to try the program with, in CMUdict's format.
ABOUT  AH0 B AW1 T
ALIKE  AH0 L AY1 K
ALIVE  AH0 L AY1 V
APPETITE  AE1 P AH0 T AY2 T
BED  B EH1 D
BEGIN  B IH0 G IH1 N
BETWEEN  B IH0 T W IY1 N
BIKE  B AY1 K
BITE  B AY1 T
BRIGHT  B R AY1 T
CLEAN  K L IY1 N
CREAM  K R IY1 M
CRUNCH  K R AH1 N CH
CUISINE  K W IH0 Z IY1 N
DELIGHT  D IH0 L AY1 T
DITTO  D IH1 T OW0
DREAM  D R IY1 M
DYNAMITE  D AY1 N AH0 M AY2 T
ENERGY  EH1 N ER0 JH IY0
EXCITE  IH0 K S AY1 T
EXTREME  IH0 K S T R IY1 M
FREE  F R IY1
FRESH  F R EH1 SH
GASOLINE  G AE1 S AH0 L IY2 N
GLEAM  G L IY1 M
GOOD  G UH1 D
GREEN  G R IY1 N
GUARANTEE  G EH2 R AH0 N T IY1
HIPPO  HH IH1 P OW0
HOLIDAY  HH AA1 L AH0 D EY2
INSIDE  IH0 N S AY1 D
INVITE  IH0 N V AY1 T
INVITE(1)  IH1 N V AY0 T
JOY  JH OY1
KNIGHT  N AY1 T
LIGHT  L AY1 T
MACHINE  M AH0 SH IY1 N
MAGAZINE  M AE1 G AH0 Z IY2 N
MOSQUITO  M AH0 S K IY1 T OW0
NEED  N IY1 D
NIGHT  N AY1 T
OVERNIGHT  OW2 V ER0 N AY1 T
PLAY  P L EY1
PLEASURE  P L EH1 ZH ER0
POLITE  P AH0 L AY1 T
READ  R EH1 D
READ(1)  R IY1 D
ROUTINE  R UW0 T IY1 N
SONG  S AO1 NG
SUPREME  S AH0 P R IY1 M
THE  DH AH0
THING  TH IH1 NG
TODAY  T AH0 D EY1
TONIGHT  T AH0 N AY1 T
VETO  V IY1 T OW0
WORD  W ER1 D
