# Adaeze and Tunde's reception. List the photos that matter most first.
start 14:00
end 16:00
pose 90s
step 5s

outfit Aso-oke
outfit White lace; change 20m; from 14:30

circle Couple
circle Okafor family
circle Adeyemi family
circle Parents
circle Children
circle Umuada
circle Old Boys
circle Bridal train

guest Adaeze; in Couple, Okafor family
guest Tunde; in Couple, Adeyemi family, Old Boys
guest Mama Nnukwu; elder; in Okafor family, Umuada; leaves 14:30
guest Chief Okafor; elder; in Okafor family, Parents
guest Lolo Okafor; elder; in Okafor family, Parents
guest Aunty Ngozi; in Okafor family, Umuada
guest Emeka; in Okafor family, Old Boys
guest Chidi; in Okafor family, Children
guest Bàbá Adéyẹmí; elder; in Adeyemi family, Parents; arrives 14:05
guest Ìyá Adéyẹmí; elder; in Adeyemi family, Parents; arrives 14:05
guest Bisi; in Adeyemi family, Bridal train
guest Tobi; in Adeyemi family, Children, Bridal train
guest Halima; in Bridal train
guest Femi; in Old Boys; arrives 14:40
guest Senator Bello; elder; arrives 15:00

photo Both sets of parents; with Couple, Parents; outfit Aso-oke
photo Bridal train; with Couple, Bridal train; outfit White lace
photo The Okafors; with Couple, Okafor family; outfit Aso-oke
photo Old Boys' Association; with Couple, Old Boys
photo The Adeyemis; with Couple, Adeyemi family; outfit Aso-oke
photo Umuada with the bride; with Adaeze, Umuada
photo The young ones; with Okafor family, Adeyemi family; without elders, Aunty Ngozi
photo Chairman of the day; with Couple, Senator Bello
photo Chairman with Mama; with Senator Bello, Mama Nnukwu
