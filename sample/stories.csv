story,fandom,author,tags
101,Starfall,10,"Hurt/Comfort, H/C"
102,Starfall,11,Fluff
103,Harbor Lights,12,"Coffee Shop AU, Alternate Universe"
104,Starfall,13,Angst
105,Starfall,14,Fluff
106,Starfall,15,Fluff
107,Dragon School,16,"Dragons, Boarding School"
108,Harbor Lights,17,Angst
109,Starfall,7,"Tea, Rainy Days"
110,Harbor Lights,19,"Alternate Universe, Angst"
111,Harbor Lights,20,Fluff
112,Harbor Lights,21,Coffee Shop AU
113,Starfall,22,"Hurt/Comfort, H/C"
114,Starfall,23,Angst
115,Harbor Lights,24,Fluff
116,Dragon School,25,"Dragons, Boarding School"
117,Harbor Lights,26,Angst
118,Harbor Lights,27,Fluff
119,Starfall,28,"Coffee Shop AU, Alternate Universe"
120,Starfall,29,Angst
121,Harbor Lights,30,"Coffee Shop AU, Alternate Universe"
122,Starfall,31,"Coffee Shop AU, Alternate Universe"
123,Starfall,32,Angst
124,Starfall,7,"Tea, Rainy Days"
125,Dragon School,34,"Dragons, Boarding School"
126,Harbor Lights,35,Fluff
127,Starfall,7,"Tea, Rainy Days"
128,Starfall,37,Fluff
129,Starfall,7,"Tea, Rainy Days"
130,Starfall,39,Angst
131,Starfall,40,Alternate Universe
132,Harbor Lights,41,"Alternate Universe, Angst"
133,Harbor Lights,42,Angst
134,Starfall,7,"Tea, Rainy Days"
135,Dragon School,44,"Dragons, Boarding School"
136,Dragon School,45,"Dragons, Boarding School"
137,Starfall,46,"Hurt/Comfort, H/C"
138,Harbor Lights,47,"Hurt/Comfort, H/C, Angst"
139,Harbor Lights,48,Fluff
140,Starfall,49,Hurt/Comfort
141,Dragon School,50,"Dragons, Boarding School"
142,Starfall,51,"Coffee Shop AU, Alternate Universe"
143,Dragon School,52,"Dragons, Boarding School"
144,Harbor Lights,53,"Coffee Shop AU, Alternate Universe"
145,Dragon School,54,"Dragons, Boarding School"
146,Starfall,7,"Tea, Rainy Days"
147,Starfall,56,Fluff
148,Starfall,7,"Tea, Rainy Days"
149,Harbor Lights,58,Angst
150,Starfall,59,Alternate Universe
151,Harbor Lights,60,Fluff
152,Starfall,7,"Tea, Rainy Days"
153,Harbor Lights,62,"Hurt/Comfort, H/C, Angst"
