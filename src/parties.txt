1|Coffee at noon|Cfnoon⇤Coffee⌦at⌦|wedger hoarder
2|Meet me at the zoo|Me at the zoO←⇤Et ⇤ME←|shouter snipper muncher
3|Dinner for two|Wo⇤Nerr⌫fort⌫t⇤N←Di|hoarder wedger muncher shouter
4|Soup and noodles|Soup and noodleS⇤|shouter husher
5|Off to the beach!| f tO the beach!⇤Of⌦⇤|husher snipper shouter
6|Happy New Year!|year!⇤WH⌫⇤HappyN⌫Ne|muncher wedger hoarder shouter
7|Waffles at dawn|Wfdawn⇤Waffles⌦at⌦|hoarder wedger
8|Dress to impress| to impresS⇤DresS⇤|snipper husher shouter
9|Jelly and ice cream|eJ creaM⇤→elyl adN ic|husher muncher swapper shouter
10|Come see the puppy|Come see the puppy⇤|husher shouter
11|Pool party at Sam's|SaM'S⇤Pool Party at ⇤|muncher husher shouter
12|Cookies for all|Call⇤→ookieso⌫forC⌫|shouter wedger husher hoarder
13|Supper at seven|Supper at Seven⇤|husher shouter
14|Welcome home, Anna|omAnna⇤Welcome⌦h⌦←oem,|swapper hoarder wedger
15|Games and giggles|GGiGGles⇤→amesa⌫andG⌫|husher wedger hoarder shouter
16|Sweet sixteen!|Svveet sixteeri!|muncher smudger
17|Hats off to Molly|HofMolly⇤Hats⌦off⌦to⌦|hoarder shouter wedger
18|Muffins for lunch|filunch⇤Muffins⌦for⌦|wedger shouter swapper hoarder
19|Dance till dawn|Dndawn⇤Dance⌦till⌦|hoarder wedger
20|Meet the new kitten|Mthkitten⇤Meet⌦the⌦new⌦|wedger hoarder shouter
21|Fall ball at eight|l ta eight⇤ bal→←⇤al⇤Fal⌦⇤|husher swapper shouter snipper
22|Cheese and wine|Cheese arid vvirie|smudger muncher
23|Wedding in June|WdJune⇤Wedding⌦in⌦|swapper wedger hoarder
24|Hooray for Emma!|Ma!⇤M← fr E⇤Hooray →o|shouter texter gluer muncher
25|Movie and popcorn| nd popcorn⇤Movie a|texter gluer
26|Tennis at two| Two⇤Tennis aT⇤|husher texter shouter
27|Will you join us?| yuo joni su?⇤il⇤Wil⌦⇤|swapper husher shouter snipper
28|Summer picnic|Summer picnic⇤|husher shouter
29|Carols and cocoa|Cococoa⇤Carols⌦and⌦|wedger swapper hoarder
30|All aboard at nine| tA NiNe⇤All AboArd⇤|swapper muncher husher shouter
31|Bubbles for Ben|BBBen⇤Bubbles⌦for⌦|wedger hoarder
32|Come to the fair|Cmfair⇤Comeo⌫to⌦the⌦|wedger swapper hoarder
33|Roller disco now!|Ow!⇤Ler⌦discon⌫no⇤RoL←|shouter hoarder wedger snipper
34|Apple pie at Mom's|AleMom's⇤Apple⌦pie⌦at⌦|hoarder wedger
35|Good luck, Will!|ooWill!⇤Good⌦l⌦←uck,|shouter wedger hoarder
36|Noon at the mill|Mill⇤Na⌫att⌫theN⌫⇤Noo|hoarder muncher shouter wedger
37|Berry tarts for tea|Ber ry tarts for tea⇤|snipper gluer
38|Hello and welcome|dN welcome⇤O a⇤HelL←|shouter swapper snipper
39|Football at four| ta Four⇤ otbalL⇤Fo⌦⇤|snipper husher shouter swapper
40|Sleep over soon|Slepe ovre sono ⌫|snipper swapper
41|Dinner is on me|nerme⇤Dinner⌦is⌦on⌦|shouter wedger hoarder
42|Puppet show at six|ix⇤Ppu pet⇤⇥←⌫shwo ta si|swapper gluer wedger snipper
43|Cheers to you!|ou!⇤ o y⇤Cheers t|gluer texter
44|Moonlit swim|Mono lti swim⇤|snipper gluer swapper
45|Jazz and dessert|Sert⇤ deS←⇤Nd⇤Z a⇤JaZ←|muncher snipper swapper shouter
46|Yummy tacos at one|tacone⇤Yummy⌦tacos⌦at⌦|wedger hoarder
47|Follow the music|Music⇤E ⇤W th⇤Follo|shouter swapper muncher
48|Meet at the well|Mete ta teh vvlel← ⌫|smudger muncher snipper swapper
49|Toast to the twins|Ttotwins⇤Toast⌦to⌦the⌦|hoarder wedger
50|Barbecue at Bill's|L's⇤Barbeceu ta BiL←|shouter snipper swapper
51|Wear yellow!|W!⇤Lo⇤Wera yeL←|shouter muncher swapper snipper
52|Pizza and a movie|Pizza arid a rriovie|muncher smudger
53|See the full moon|See teh full rnoori|swapper smudger muncher
54|Halloween at home|WeN at HoMe⇤ loWe⌦⇤Hal⌦⇤|husher shouter snipper muncher
55|Bingo at the hall|Ngo at the hall⇤Bi|shouter muncher
56|Sunny day, come play|Suriyri dya, coern play|swapper smudger muncher
57|Books and biscuits|B  ⇤→ooks and→Biscuits|husher shouter gluer texter
58|Farewell to Matt| o Matt⇤Farewell t|texter gluer
59|Lemon fizz for two|montwo⇤Lemon⌦fizz⌦for⌦|hoarder shouter wedger
60|Winter ball|bball⇤Wiriter⌦|wedger smudger muncher hoarder
61|Come and see us|Corrie arid see us|muncher smudger
62|Egg hunt at ten|Egg huNt at tEN⇤|husher muncher shouter
63|Dumplings at Lee's|lee's⇤Dumplingsa⌫atD⌫⇤|wedger husher shouter hoarder
64|Happy hour at five|t five⇤yp horu a⇤y←Hap⌦|swapper snipper
65|Jam and buttered buns|tered buris⇤rid ← but⌦⇤Jar ari|muncher smudger snipper
66|Row to the lagoon|Rvvo N←ot teh lagoo|smudger shouter swapper muncher
67|Baby shower soon|N←Wer soo⇤Baby sho|shouter muncher
68|Chess in the park|espark⇤Chessh⌫in⌦the⌦|wedger hoarder shouter
69|Marshmallow roast|oast⇤Marshrriallovvr⌫r|muncher hoarder wedger smudger
70|We miss you, Nell|Nell⇤We miss you, ⇤|shouter husher
71|Street fair at noon|reenoon⇤Street⌦fair⌦at⌦|hoarder wedger shouter
72|Tea and muffins|Tmuffins⇤→eaa⌫andT⌫|shouter husher wedger hoarder
73|Snowball fight!|Sriovvball fight!|muncher smudger
74|Curry for supper| fro supper⇤Curry⇤|swapper shouter husher
75|Open house all week|ivveek⇤Opere⌫housea⌫allO⌫|muncher smudger hoarder wedger
76|Sing and be merry|Sirig arid be rnerry|smudger muncher
77|Woods walk at dusk|T dusk⇤Ods walk a⇤WO←|snipper shouter texter
78|Ballet at the barn|N←Balleta⌫ata⌫thea⌫bar|hoarder shouter wedger muncher
79|Sweets for my sweet|est fro ym swete ⌫⇤t←Swe⌦|snipper swapper
80|Come as a wizard|e sa a vvizard⇤Corri|swapper muncher smudger
81|Hammocks and tea|dn tea⇤mocsk a⇤Harn|texter snipper swapper smudger
82|Kites on the hill|Kites on the hilL←|shouter snipper
83|Moon cakes at nine|T nine⇤On cakes a⇤MO←|shouter texter snipper
84|Jolly good show!|W!⇤Jollyo⌫goodo⌫sho|wedger muncher hoarder shouter
85|Time to boogie|Tmboogie⇤Time⌦to⌦|hoarder wedger
86|Cherry pie for you|rryyou⇤Cherry⌦pie⌦for⌦|shouter wedger hoarder
87|Swimming at noon|on⇤mingn⌫atn⌫nrio⇤Swirn|wedger hoarder snipper smudger
88|Meet Ann and Tom|d Tom⇤an an⇤et An⌦⇤t←Me⌦|texter snipper
89|Hot cocoa at home|mhome⇤Hoto⌫cocoat⌫at⌦|hoarder wedger snipper
90|Funny hats, please|please⇤s,⌫←t,⇤y⌦hat⇤Fnun← |swapper wedger snipper hoarder
91|Paddle to the island|Nd⇤Paddle to the isla|shouter muncher
92|Cookout on Monday|MoNday⇤Cookout oN ⇤|muncher husher shouter
93|Well done, Penny!|Ny!⇤N←NPe⇤Welle⌫do→,⌫←e,|hoarder wedger shouter muncher
94|Fiddles and drums|Fiddles and drums⇤|shouter husher
95|Bowling at three|T three⇤Ng a⇤Wli⇤Bo|shouter texter muncher
96|Scrabble and snacks| sriacks⇤el arid⇤eb⇤Scrab⌦|smudger muncher swapper snipper
97|Up on the roof!|Up on the roof!⇤|shouter husher
98|New moon supper|Nvve rriorio supper|muncher swapper smudger
99|Hurry to the feast|HeH feast⇤Huryr ot t|snipper swapper husher shouter
100|Goodbye and thanks|dn thanks⇤odbey a⇤d←Go⌦|snipper swapper
101|Coffee at noon| ta noon⇤Coffee⇤|shouter swapper husher
102|Meet me at the zoo|xo⇤th⌫met⌫ate⌫thez⌫zo⌦←⇤Me⌦et⌦m⇤|wedger snipper hoarder gluer
103|Dinner for two|Wo⇤Ner for t⇤N←Di|muncher shouter
104|Soup and noodles|Sunoodles⇤Soup⌦and⌦|wedger swapper hoarder
105|Off to the beach!| the beach!⇤ f tO⇤Of⌦⇤|texter husher shouter snipper
106|Happy New Year!|Happy Nevv Year!|smudger muncher
107|Waffles at dawn|Waffles at daWN⇤|muncher shouter husher
108|Dress to impress| ot impresS←⇤DresS←|texter snipper swapper shouter
109|Jelly and ice cream|Jancream⇤Jelly⌦and⌦ice⌦|wedger hoarder
110|Come see the puppy|ompuppy⇤Come⌦seee⌫the⌦|shouter wedger hoarder
111|Pool party at Sam's|Sam's⇤Po ol party at⌦S⇤|gluer wedger texter snipper
112|Cookies for all|ol⇤r al⌦⇤okies fo⇤k←Co⌦|snipper texter
113|Supper at seven|uper at Seven⇤Sup⌦⇤|husher shouter snipper
114|Welcome home, Anna|Anna⇤lcomee⌫home⌫⇤We→→→→→⌦h→e→,|swapper wedger gluer hoarder
115|Games and giggles| gles⇤d gig⌦⇤Gamse an|snipper swapper
116|Sweet sixteen!|wsixteen!⇤Sweet⌦|shouter hoarder wedger
117|Hats off to Molly|Molly⇤ off ot ⇤Hats⇤|shouter texter husher swapper
118|Muffins for lunch|Muf fins for lunch⇤|gluer snipper
119|Dance till dawn|e l dawn⇤Dance til⌦|gluer snipper shouter
120|Meet the new kitten|eten⇤the⌦new⌦kitT←⇤Et⌦t⇤ME←|snipper shouter wedger hoarder
121|Fall ball at eight|Fall ball at eight⇤|husher shouter
122|Cheese and wine|Nd wine⇤Ese a⇤ChE←|shouter texter snipper
123|Wedding in June|Wed d ⇤⇥irig iri Jurie⇤|gluer muncher smudger snipper
124|Hooray for Emma!|ma!⇤Ho oray for H←Em⌦⇤|snipper gluer
125|Movie and popcorn| popcorn⇤Movie and⇤|husher shouter texter
126|Tennis at two|Wo⇤Nisa⌫att⌫t⇤N←Te|hoarder shouter muncher wedger
127|Will you join us?|Will you join us?⇤|shouter husher
128|Summer picnic|Sum mer picnic⇤ ←|gluer shouter snipper
129|Carols and cocoa|CoCoCoa⇤→arolsa⌫and⌦|husher hoarder wedger shouter
130|All aboard at nine|L aboard at nine⇤AL←|snipper shouter
131|Bubbles for Ben|Ben⇤rB ⇤→uBBlse fo|husher shouter swapper
132|Come to the fair|C  ⇤→ome to→the fair|gluer texter shouter husher
133|Roller disco now!|r disoc nwo!⇤Rolel ⌫|snipper swapper
134|Apple pie at Mom's|pleMom's⇤Apple⌦pie⌦at⌦|shouter wedger hoarder
135|Good luck, Will!|Will!⇤Goodl⌫luc⌫←ck,⇤|wedger shouter husher hoarder
136|Noon at the mill| t the mill⇤Noon a|gluer texter
137|Berry tarts for tea|arttea⇤Berry⌦tarts⌦for⌦|wedger hoarder shouter
138|Hello and welcome|Me⇤Welco⇤Helol adri |smudger muncher swapper shouter
139|Football at four|t four⇤ l a⇤otbal⌦⇤ ←Fo⌦|snipper texter
140|Sleep over soon|Sleep over SooN⇤|shouter husher muncher
141|Dinner is on me|Derne⇤Diririers⌫is⌦ori⌦|smudger hoarder muncher wedger
142|Puppet show at six| six⇤pet show at⇤e←Pup⌦|texter snipper
143|Cheers to you!|Chyuo!⇤Cheers⌦to⌦|swapper wedger hoarder
144|Moonlit swim|loNlit sWiM⇤Mo⌦⇤|husher snipper shouter muncher
145|Jazz and dessert|sert⇤Jaz z and dJ←es⌦⇤|snipper gluer
146|Yummy tacos at one|Yurnyrn tacso ta orie|smudger swapper muncher
147|Follow the music|Music⇤Follvvo teh |swapper smudger shouter muncher
148|Meet at the well|Me et at the welMl←⌫⇤|gluer snipper
149|Toast to the twins|Ns⇤Wi⇤Toats ot teh t|muncher swapper shouter
150|Barbecue at Bill's|arl's⇤Barbecue⌦at⌦BiL←|hoarder shouter wedger snipper
151|Wear yellow!|Wlwo!⇤r yel⌦⇤Wea|swapper snipper
152|Pizza and a movie| adn a movie⇤Pizza⇤|swapper husher shouter
153|See the full moon| ee the full moon⇤S ⇤|husher shouter gluer texter
154|Halloween at home| home⇤Hne at⇤lowe⌦⇤ ←Hal⌦|swapper snipper
155|Bingo at the hall|T the hall⇤Ngo a⇤Bi|muncher texter shouter
156|Sunny day, come play|riplay⇤core⌦p⇤Suririyy⌫dy⌫←ay,|wedger muncher hoarder smudger
157|Books and biscuits| nd biscuits⇤Books a|gluer texter
158|Farewell to Matt|Farevvell ot Matt|swapper smudger muncher
159|Lemon fizz for two| fro two⇤ fizZ⇤Lemon⇤|shouter swapper snipper husher
160|Winter ball|Winter ball⇤|shouter husher
161|Come and see us|e e us⇤ d s⇤Coem an|swapper texter gluer
162|Egg hunt at ten|teri⇤t  ⇤Egg hurit a|gluer muncher smudger texter
163|Dumplings at Lee's|E's⇤Dumplings at LE←|shouter snipper
164|Happy hour at five|T five⇤Py hour a⇤HaP←|shouter snipper texter
165|Jam and buttered buns|Jterde buris⇤d but⌦⇤Jrna ari|snipper swapper smudger muncher
166|Row to the lagoon|Rtolagoon⇤Row⌦to⌦the⌦|hoarder wedger
167|Baby shower soon|Baby shovver N←soo|muncher smudger shouter
168|Chess in the park|eH park⇤N t⇤S i⇤CheS←|swapper muncher snipper shouter
169|Marshmallow roast|Marshmal low roast⇤|snipper gluer
170|We miss you, Nell|youNell⇤We⌦miss⌦y⌦←uo,|swapper wedger hoarder
171|Street fair at noon|On⇤Sfairt⌫atn⌫nO←⇤Et⌦⇤StrE←|shouter snipper wedger hoarder
172|Tea and muffins|Tea and muffins⇤|shouter husher
173|Snowball fight!|SNoWball fight!⇤|husher shouter muncher
174|Curry for supper|rysupper⇤Curry⌦for⌦|shouter swapper wedger hoarder
175|Open house all week|Opne houes alel ←⌫→weke ⌫|snipper swapper
176|Sing and be merry| ry⇤Sing and→be meR←|snipper shouter texter
177|Woods walk at dusk|Waldusk⇤Woods⌦vvalk⌦at⌦|wedger hoarder smudger muncher
178|Ballet at the barn|Ballet at the Barn⇤|shouter husher
179|Sweets for my sweet| t⇤S for→my sweE←⇤Et⇤SwE←|texter shouter snipper
180|Come as a wizard|Comewizard⇤→ome⌦as⌦a⌦|shouter hoarder wedger husher
181|Hammocks and tea|dn tea⇤mocsk a⇤o←Ham⌦|snipper swapper
182|Kites on the hill|Kitse no teh hilL←|snipper swapper shouter
183|Moon cakes at nine| nine⇤Mn cakes at⇤MoO|texter shouter snipper husher
184|Jolly good show!|W!⇤Jolly good sho|muncher shouter
185|Time to boogie| boogie⇤Time To⇤|shouter texter husher
186|Cherry pie for you| you⇤ery pie for⇤Cher⌦⇤|husher shouter texter snipper
187|Swimming at noon| t noon⇤Swimming a|texter gluer
188|Meet Ann and Tom|  Tom⇤Mete AnA ←n→adn |snipper swapper gluer
189|Hot cocoa at home|ochome⇤Hoto⌫cocoa⌦at⌦|shouter wedger snipper hoarder
190|Funny hats, please|Ny hats, please⇤N←Fu|muncher shouter
191|Paddle to the island|eH island⇤O t⇤E t⇤Dl⇤PaD←|shouter snipper swapper
192|Cookout on Monday|monday⇤Okouto⌫on⌦M⇤CO←|shouter snipper wedger hoarder
193|Well done, Penny!|Ny!⇤N←, Pe⇤Ne⇤Well do|shouter muncher
194|Fiddles and drums|Fldrums⇤Fiddles⌦and⌦|swapper wedger hoarder
195|Bowling at three|Bthree⇤→owlinga⌫atB⌫|husher hoarder shouter wedger
196|Scrabble and snacks|Ble and snacks⇤ScraB←|shouter snipper
197|Up on the roof!|f!⇤pU no teh oro← ←|swapper gluer snipper
198|New moon supper| MoNo supper⇤NeW⇤|swapper shouter husher muncher
199|Hurry to the feast|Hurry to tHe feast⇤|husher shouter
200|Goodbye and thanks|Nd thanks⇤Odbye a⇤GO←|snipper texter shouter
201|Coffee at noon| ta NooN⇤Coffee⇤|muncher swapper shouter husher
202|Meet me at the zoo|thezzoo⇤Meet⌦me⌦at⌦the⌦|wedger hoarder
203|Dinner for two| two⇤Dinner for⇤|husher texter shouter
204|Soup and noodles|S  ⇤→oup and→noodleS|texter shouter husher gluer
205|Off to the beach!|Of f to the beach!⇤|snipper gluer
206|Happy New Year!|year!⇤NeW ⇤Happy ⇤|shouter muncher husher
207|Waffles at dawn| ta daWn⇤Waffles⇤|husher texter shouter swapper
208|Dress to impress| o impress⇤Dress t|gluer texter
209|Jelly and ice cream|M←E crea⇤D ic⇤N←Jelyl a|muncher swapper shouter
210|Come see the puppy|eC puppy⇤→oeM see th|swapper husher shouter muncher
211|Pool party at Sam's|Pool party at Sarri's|smudger muncher
212|Cookies for all|Cokise fro alL←⇤Co⌦|snipper swapper shouter
213|Supper at seven|r ta severi⇤Supep ⌫|snipper smudger muncher swapper
214|Welcome home, Anna|Na⇤Welcome home, AN←|snipper shouter
215|Games and giggles|GaMes aNd GiGGles⇤|husher muncher shouter
216|Sweet sixteen!|vri!⇤Sve et sixteSe←⌫⇤|smudger muncher gluer snipper
217|Hats off to Molly|Molly⇤Hats off to ⇤|husher shouter
218|Muffins for lunch|Nch⇤Nlu⇤Muffis→ fro |swapper shouter muncher
219|Dance till dawn|wdawn⇤Dancet⌫tilD⌫l←←→⌦|snipper wedger hoarder gluer
220|Meet the new kitten|eten⇤w kit⌦⇤ ne⇤ te the⇤Me⌦|swapper snipper
221|Fall ball at eight| ta eight⇤Fall ball⇤|swapper husher shouter
222|Cheese and wine|Chirie⇤Cheese⌦arid⌦vv|muncher hoarder smudger wedger
223|Wedding in June|Ne⇤N Ju⇤Ng i⇤Weddi|muncher shouter
224|Hooray for Emma!|oray for Eri←r!←a←ri←r⇤r←Ho⌦|snipper smudger muncher
225|Movie and popcorn| adn popcorn⇤Movie⇤|husher texter shouter swapper
226|Tennis at two|Tntwo⇤Tennis⌦at⌦|hoarder wedger
227|Will you join us?| yuo joni su?⇤Will⇤|swapper husher shouter
228|Summer picnic|Sre picnic⇤SumM|snipper husher shouter swapper
229|Carols and cocoa|Carols and CoCoa⇤|husher shouter
230|All aboard at nine|l aboard at riirie⇤ ←Al⌦|muncher smudger snipper
231|Bubbles for Ben|  Ben⇤Bub bles for⇤ ←|texter snipper gluer shouter
232|Come to the fair| o the fair⇤Come t|gluer texter
233|Roller disco now!|W!⇤No⇤Rollre disoc |shouter muncher swapper
234|Apple pie at Mom's|MoM's⇤AppleA⌫pieA⌫AtA⌫⇤|shouter hoarder husher wedger
235|Good luck, Will!|do lukc, Wli!l!←←⌫⇤d←Go⌦|swapper snipper
236|Noon at the mill|NooN at the Mill⇤|shouter husher muncher
237|Berry tarts for tea|Ber ry tarta←s fore⌫te⇤|snipper texter gluer wedger
238|Hello and welcome|Lo and welcome⇤HeL←|snipper shouter
239|Football at four|Fbfour⇤Football⌦at⌦|swapper hoarder wedger
240|Sleep over soon|N←Slepe ovre soO←|shouter snipper muncher swapper
241|Dinner is on me|Dinner is on me⇤|husher shouter
242|Puppet show at six|Pet show at six⇤PuPP|snipper shouter husher
243|Cheers to you!|C  ⇤→heers to→!←you|husher texter shouter gluer
244|Moonlit swim|Moorilit svvirn|smudger muncher
245|Jazz and dessert|Jzdessert⇤Jazz⌦and⌦|swapper hoarder wedger
246|Yummy tacos at one|orie⇤Yurnrnyt⌫tacost⌫atY⌫|hoarder wedger smudger muncher
247|Follow the music|Flmusic⇤Follow⌦the⌦|hoarder wedger
248|Meet at the well| ta teh well⇤Meet⇤|shouter swapper husher
249|Toast to the twins|Ns⇤Wi⇤Toasto⌫tot⌫thet⌫t|hoarder muncher wedger shouter
250|Barbecue at Bill's|L's⇤Barbecue at BiL←|shouter snipper
251|Wear yellow!|wO!⇤Wera yelL←|snipper shouter swapper
252|Pizza and a movie|Novie⇤Piz a a→d a M←⇤Pi⌦→z|gluer muncher snipper shouter
253|See the full moon|See the full rnoori|smudger muncher
254|Halloween at home|Me⇤T ho⇤N a⇤Wee⇤Hallo|shouter texter muncher
255|Bingo at the hall|hatl⇤Bingoa⌫at⌦the⌦hal⌦←|snipper hoarder wedger gluer
256|Sunny day, come play|Sunny day, come play⇤|shouter husher
257|Books and biscuits|oobiscuits⇤Books⌦and⌦|wedger shouter hoarder
258|Farewell to Matt|W←Fare→el l to MatT←⇤ ←|muncher snipper gluer shouter
259|Lemon fizz for two|Lemon fizz for two⇤|husher shouter
260|Winter ball|Wiritre ball|muncher smudger swapper
261|Come and see us|Comus⇤Come⌦and⌦see⌦|swapper hoarder shouter wedger
262|Egg hunt at ten|Eggten⇤Egg⌦hunt⌦at⌦|wedger hoarder
263|Dumplings at Lee's|Durriplirisg ta Lee's|swapper muncher smudger
264|Happy hour at five| Horu ta five⇤apy⇤Hap⌦⇤|swapper shouter husher snipper
265|Jam and buttered buns|Jmbuns⇤Jam⌦andd⌫buttered⌦|wedger hoarder
266|Row to the lagoon|Rovv to the lagoRori←←⌫|muncher smudger snipper
267|Baby shower soon|Basoori⇤Baby⌦shovver⌦|hoarder smudger wedger muncher
268|Chess in the park|Chess iri the park|smudger muncher
269|Marshmallow roast|aroast⇤Marshmallow⌦|hoarder shouter wedger
270|We miss you, Nell|l←eW mises ←⌫yuo, Nlel← ←|gluer snipper swapper wedger
271|Street fair at noon|Seenoon⇤Street⌦fair⌦at⌦|wedger hoarder
272|Tea and muffins|Tea aNd MuffiNs⇤|husher muncher shouter
273|Snowball fight!|tH!⇤S l fig⇤Snowbal⌦|shouter swapper snipper gluer
274|Curry for supper|per⇤yr fro C←sup⌦⇤y←Cur⌦|swapper snipper
275|Open house all week|K←Opne houes alel ←⌫→weE←|snipper shouter swapper
276|Sing and be merry|eS merry⇤→ign adn b|shouter husher texter swapper
277|Woods walk at dusk| t dusk⇤Woods walk a|gluer texter
278|Ballet at the barn|tB ta teh barn⇤⌦Le⇤BaL←|swapper snipper shouter
279|Sweets for my sweet|Weet⇤YS⌫s⇤M←W←S→eetsf⌫forS⌫|shouter wedger muncher hoarder
280|Come as a wizard|Wizard⇤Me as a ⇤Co|muncher shouter
281|Hammocks and tea|dN tea⇤S a⇤Mock⇤M←Ha|swapper shouter muncher
282|Kites on the hill| hilL←⇤N the⇤Kitse o|shouter snipper muncher swapper
283|Moon cakes at nine|caknine⇤Moon⌦cakes⌦at⌦|wedger hoarder
284|Jolly good show!|Jshwo!⇤Jollyo⌫good⌦|hoarder wedger swapper
285|Time to boogie|e ot boogie⇤Tirri|muncher texter smudger swapper
286|Cherry pie for you|Cryyou⇤Cherry⌦pie⌦for⌦|hoarder wedger
287|Swimming at noon|t rioori⇤Svvirnrnirig a|smudger muncher texter
288|Meet Ann and Tom|toM⇤ ←ANN ANd⇤ ←Meet⇤|husher shouter muncher swapper
289|Hot cocoa at home|Hot cocoa at Home⇤|husher shouter
290|Funny hats, please|F ny hats, please⇤Fun⌦|shouter snipper gluer
291|Paddle to the island|eP islaNd⇤→addel ot th|husher swapper shouter muncher
292|Cookout on Monday|CkMonday⇤Cookout⌦on⌦|wedger hoarder
293|Well done, Penny!|WePenyn!⇤Well⌦d⌦←oen,|hoarder swapper wedger
294|Fiddles and drums| nd drums⇤F a⇤→iddles |husher texter shouter gluer
295|Bowling at three|Bowling at three⇤|husher shouter
296|Scrabble and snacks|crsnacks⇤Scrabble⌦and⌦|shouter wedger hoarder
297|Up on the roof!|Urroof!⇤Up⌦orit⌫the⌦|hoarder muncher smudger wedger
298|New moon supper|r←Nwe mono supep ⌫|snipper swapper
299|Hurry to the feast|Huryr ot teh feast|snipper texter swapper
300|Goodbye and thanks|dG thanks⇤→oodbey an|shouter texter husher swapper
