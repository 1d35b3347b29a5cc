# A camera's card. A is the directory and B the table of free space, and both are rewritten for
# every photo. C to R are the photos, each written once.
A=0 B=0
C=11 B=1 A=1     D=12 B=2 A=2     E=13 B=3 A=3     F=14 B=4 A=4
G=15 B=5 A=5     H=16 B=6 A=6     I=17 B=7 A=7     J=18 B=8 A=8
K=19 B=9 A=9     L=20 B=10 A=10   M=21 B=11 A=11   N=22 B=12 A=12
O=23 B=13 A=13   P=24 B=14 A=14   Q=25 B=15 A=15   R=26 B=16 A=16

# The first four photos are deleted, and four more are taken in their place.
C=- D=- E=- F=-
A=15 B=15        A=14 B=14        A=13 B=13        A=12 B=12
C=31 B=13 A=13   D=32 B=14 A=14   E=33 B=15 A=15   F=34 B=16 A=16
