● 3.2 0 m 3.2 1.77 1.77 3.2 0 3.2 c -1.77 3.2 -3.2 1.77 -3.2 0 c -3.2 -1.77 -1.77 -3.2 0 -3.2 c 1.77 -3.2 3.2 -1.77 3.2 0 c h f
+ 1 w -3 0 m 3 0 l 0 -3 m 0 3 l S
△ 0.7 w 0 3.3 m 3.4 -2.8 l -3.4 -2.8 l h S
■ -2.8 -2.8 5.6 5.6 re f
○ 0.7 w 3.2 0 m 3.2 1.77 1.77 3.2 0 3.2 c -1.77 3.2 -3.2 1.77 -3.2 0 c -3.2 -1.77 -1.77 -3.2 0 -3.2 c 1.77 -3.2 3.2 -1.77 3.2 0 c h S
★ 0 3.8 m 0.95 1.1 l 3.8 1.05 l 1.5 -0.7 l 2.35 -3.45 l 0 -1.8 l -2.35 -3.45 l -1.5 -0.7 l -3.8 1.05 l -0.95 1.1 l h f
= 1 w -3 1.3 m 3 1.3 l -3 -1.3 m 3 -1.3 l S
◆ 0 3.8 m 3 0 l 0 -3.8 l -3 0 l h f
× 1 w -2.5 -2.5 m 2.5 2.5 l -2.5 2.5 m 2.5 -2.5 l S
□ 0.7 w -2.8 -2.8 5.6 5.6 re S
♥ 0 -3.4 m -6.2 1.2 -2 5 0 1.8 c 2 5 6.2 1.2 0 -3.4 c f
◇ 0.7 w 0 3.8 m 3 0 l 0 -3.8 l -3 0 l h S
▲ 0 3.3 m 3.4 -2.8 l -3.4 -2.8 l h f
☆ 0.5 w 0 3.8 m 0.95 1.1 l 3.8 1.05 l 1.5 -0.7 l 2.35 -3.45 l 0 -1.8 l -2.35 -3.45 l -1.5 -0.7 l -3.8 1.05 l -0.95 1.1 l h S
▼ 0 -3.3 m 3.4 2.8 l -3.4 2.8 l h f
▽ 0.7 w 0 -3.3 m 3.4 2.8 l -3.4 2.8 l h S
◐ 0.7 w 3.2 0 m 3.2 1.77 1.77 3.2 0 3.2 c -1.77 3.2 -3.2 1.77 -3.2 0 c -3.2 -1.77 -1.77 -3.2 0 -3.2 c 1.77 -3.2 3.2 -1.77 3.2 0 c h S 0 3.2 m -1.77 3.2 -3.2 1.77 -3.2 0 c -3.2 -1.77 -1.77 -3.2 0 -3.2 c f
◢ 3.2 3.2 m 3.2 -3.2 l -3.2 -3.2 l f
A BT /Plain 8.5 Tf -2.83 -3 Td (A) Tj ET
S BT /Plain 8.5 Tf -2.83 -3 Td (S) Tj ET
H BT /Plain 8.5 Tf -3.07 -3 Td (H) Tj ET
Z BT /Plain 8.5 Tf -2.60 -3 Td (Z) Tj ET
E BT /Plain 8.5 Tf -2.83 -3 Td (E) Tj ET
U BT /Plain 8.5 Tf -3.07 -3 Td (U) Tj ET
K BT /Plain 8.5 Tf -2.83 -3 Td (K) Tj ET
N BT /Plain 8.5 Tf -3.07 -3 Td (N) Tj ET
T BT /Plain 8.5 Tf -2.60 -3 Td (T) Tj ET
W BT /Plain 8.5 Tf -4.01 -3 Td (W) Tj ET
C BT /Plain 8.5 Tf -3.07 -3 Td (C) Tj ET
R BT /Plain 8.5 Tf -3.07 -3 Td (R) Tj ET
L BT /Plain 8.5 Tf -2.36 -3 Td (L) Tj ET
Y BT /Plain 8.5 Tf -2.83 -3 Td (Y) Tj ET
M BT /Plain 8.5 Tf -3.54 -3 Td (M) Tj ET
G BT /Plain 8.5 Tf -3.31 -3 Td (G) Tj ET
J BT /Plain 8.5 Tf -2.13 -3 Td (J) Tj ET
P BT /Plain 8.5 Tf -2.83 -3 Td (P) Tj ET
B BT /Plain 8.5 Tf -2.83 -3 Td (B) Tj ET
D BT /Plain 8.5 Tf -3.07 -3 Td (D) Tj ET
F BT /Plain 8.5 Tf -2.60 -3 Td (F) Tj ET
Q BT /Plain 8.5 Tf -3.31 -3 Td (Q) Tj ET
V BT /Plain 8.5 Tf -2.83 -3 Td (V) Tj ET
2 BT /Plain 8.5 Tf -2.36 -3 Td (2) Tj ET
3 BT /Plain 8.5 Tf -2.36 -3 Td (3) Tj ET
4 BT /Plain 8.5 Tf -2.36 -3 Td (4) Tj ET
5 BT /Plain 8.5 Tf -2.36 -3 Td (5) Tj ET
6 BT /Plain 8.5 Tf -2.36 -3 Td (6) Tj ET
7 BT /Plain 8.5 Tf -2.36 -3 Td (7) Tj ET
8 BT /Plain 8.5 Tf -2.36 -3 Td (8) Tj ET
9 BT /Plain 8.5 Tf -2.36 -3 Td (9) Tj ET
# BT /Plain 8.5 Tf -2.36 -3 Td (#) Tj ET
% BT /Plain 8.5 Tf -3.78 -3 Td (%) Tj ET
& BT /Plain 8.5 Tf -2.83 -3 Td (&) Tj ET
@ BT /Plain 8.5 Tf -4.31 -3 Td (@) Tj ET
? BT /Plain 8.5 Tf -2.36 -3 Td (?) Tj ET
$ BT /Plain 8.5 Tf -2.36 -3 Td ($) Tj ET
< BT /Plain 8.5 Tf -2.48 -3 Td (<) Tj ET
> BT /Plain 8.5 Tf -2.48 -3 Td (>) Tj ET
a BT /Plain 8.5 Tf -2.36 -2.3 Td (a) Tj ET
b BT /Plain 8.5 Tf -2.36 -3 Td (b) Tj ET
d BT /Plain 8.5 Tf -2.36 -3 Td (d) Tj ET
e BT /Plain 8.5 Tf -2.36 -2.3 Td (e) Tj ET
f BT /Plain 8.5 Tf -1.18 -3 Td (f) Tj ET
g BT /Plain 8.5 Tf -2.36 -1.6 Td (g) Tj ET
h BT /Plain 8.5 Tf -2.36 -3 Td (h) Tj ET
k BT /Plain 8.5 Tf -2.13 -3 Td (k) Tj ET
m BT /Plain 8.5 Tf -3.54 -2.3 Td (m) Tj ET
n BT /Plain 8.5 Tf -2.36 -2.3 Td (n) Tj ET
r BT /Plain 8.5 Tf -1.42 -2.3 Td (r) Tj ET
t BT /Plain 8.5 Tf -1.18 -3 Td (t) Tj ET
y BT /Plain 8.5 Tf -2.13 -1.6 Td (y) Tj ET
! BT /Plain 8.5 Tf -1.18 -3 Td (!) Tj ET
* 0.7 w 0 3.2 m 0 -3.2 l -2.8 1.6 m 2.8 -1.6 l -2.8 -1.6 m 2.8 1.6 l S
