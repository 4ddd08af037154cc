name,skill
Ada,Back float
Ben,Back float
Chidi,Kicking
Dara,Blowing bubbles
Elif,Back float
Femi,Kicking
Greta,Blowing bubbles
Hugo,Kicking
Ines,Back float
Jun,Kicking
