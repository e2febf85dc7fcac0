name,x,y
Lake Bench,421300,5157700
Chapel Steps,420100,5154900
Sawback Cairn,424500,5161700
Miners' Hut,427700,5161700
Horn Saddle,417900,5164500
Larch Bend,414500,5154500
East Gate,429300,5156100
