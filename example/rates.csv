currency,rate
AED,3.6725
AUD,1.53
BRL,5.45
CAD,1.38
CHF,0.82
CLP,955
COP,4020
CZK,21.6
DKK,6.56
EUR,0.88
GBP,0.76
HUF,345
IDR,16450
ILS,3.35
INR,88.2
JPY,150
KRW,1400
KWD,0.306
MXN,18.7
NGN,1510
NOK,10.2
NZD,1.71
PLN,3.72
SEK,9.6
SGD,1.29
THB,32.5
TRY,43.5
USD,1
VND,26200
ZAR,17.6
