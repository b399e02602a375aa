Game,      Otters v Herons
Players,   5
Reentries, 1
Squad,     Ana, Ben, Cy, Dee, Eli, Mary Jo, Zoë

Period,    Q1,    Q2,       Q3,       Q4
Minutes,   12.5,  12.5,     12.5,     12.5
GK,        Ana,   Ana,      Ben,      Ben
LB,        Ben,   Mary Jo,  Mary Jo,  Zoë
RB,        Cy,    Ben,      Cy,       Mary Jo
MID,       Dee,   Zoë,      Zoë,      Cy
ST,        Eli,   Eli,      Dee,      Eli
