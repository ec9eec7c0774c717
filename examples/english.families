# Sound families for CMUdict's alphabet. In a near rhyme, a sound may stand in for any other on its
# line. Vowels are written without their stress marks.

P T K     # voiceless stops
B D G     # voiced stops
P B       # a stop and its voiced partner
T D
K G
M N NG    # nasals
F TH      # soft fricatives
V DH
F V
TH DH
S Z       # hisses
SH ZH CH JH
IH IY     # neighboring vowels
AH IH
EH AE
AA AO
UH UW
