# List the photos that matter most first.
start 14:00
outfit Aso-oke
outfit White lace; change 20m
circle Okafors
guest Adaeze; in Okafors
guest Tunde
guest Mama; elder; in Okafors; leaves 14:30
guest Emeka; in Okafors
guest Senator Bello; arrives 15:00
photo Young Okafors; with Tunde, Okafors; without elders; outfit White lace
photo With Mama; with Adaeze, Tunde, Mama
photo Mama and the Senator; with Mama, Senator Bello
