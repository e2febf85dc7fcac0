name,x,y,height
Great Horn,416100,5164500,2629
Little Horn,418900,5165300,2264
The Organ,422500,5166100,2355
Kestrel Pike,426900,5164900,2165
Widow's Tooth,431300,5166100,
Sawback,424500,5161700,1701
Old Man of Leet,430100,5159700,2138
Brown Knott,426500,5157300,1221
Raven Crag,431700,5153700,1941
Sugarloaf,423300,5152500,
Hare Fell,417700,5152900,1750
Cloudcap,412100,5157300,2171
Shepherd's Seat,417700,5160500,1407
Grey Friar,411700,5166100,2318
Border Peak,440100,5162100,3120
