// What the parties invite you to. Twins, capitals and small words give the habits work to do.
pub const all: List<Text> = [
  "Coffee at noon",
  "Meet me at the zoo",
  "Dinner for two",
  "Soup and noodles",
  "Off to the beach!",
  "Happy New Year!",
  "Waffles at dawn",
  "Dress to impress",
  "Jelly and ice cream",
  "Come see the puppy",
  "Pool party at Sam's",
  "Cookies for all",
  "Supper at seven",
  "Welcome home, Anna",
  "Games and giggles",
  "Sweet sixteen!",
  "Hats off to Molly",
  "Muffins for lunch",
  "Dance till dawn",
  "Meet the new kitten",
  "Fall ball at eight",
  "Cheese and wine",
  "Wedding in June",
  "Hooray for Emma!",
  "Movie and popcorn",
  "Tennis at two",
  "Will you join us?",
  "Summer picnic",
  "Carols and cocoa",
  "All aboard at nine",
  "Bubbles for Ben",
  "Come to the fair",
  "Roller disco now!",
  "Apple pie at Mom's",
  "Good luck, Will!",
  "Noon at the mill",
  "Berry tarts for tea",
  "Hello and welcome",
  "Football at four",
  "Sleep over soon",
  "Dinner is on me",
  "Puppet show at six",
  "Cheers to you!",
  "Moonlit swim",
  "Jazz and dessert",
  "Yummy tacos at one",
  "Follow the music",
  "Meet at the well",
  "Toast to the twins",
  "Barbecue at Bill's",
  "Wear yellow!",
  "Pizza and a movie",
  "See the full moon",
  "Halloween at home",
  "Bingo at the hall",
  "Sunny day, come play",
  "Books and biscuits",
  "Farewell to Matt",
  "Lemon fizz for two",
  "Winter ball",
  "Come and see us",
  "Egg hunt at ten",
  "Dumplings at Lee's",
  "Happy hour at five",
  "Jam and buttered buns",
  "Row to the lagoon",
  "Baby shower soon",
  "Chess in the park",
  "Marshmallow roast",
  "We miss you, Nell",
  "Street fair at noon",
  "Tea and muffins",
  "Snowball fight!",
  "Curry for supper",
  "Open house all week",
  "Sing and be merry",
  "Woods walk at dusk",
  "Ballet at the barn",
  "Sweets for my sweet",
  "Come as a wizard",
  "Hammocks and tea",
  "Kites on the hill",
  "Moon cakes at nine",
  "Jolly good show!",
  "Time to boogie",
  "Cherry pie for you",
  "Swimming at noon",
  "Meet Ann and Tom",
  "Hot cocoa at home",
  "Funny hats, please",
  "Paddle to the island",
  "Cookout on Monday",
  "Well done, Penny!",
  "Fiddles and drums",
  "Bowling at three",
  "Scrabble and snacks",
  "Up on the roof!",
  "New moon supper",
  "Hurry to the feast",
  "Goodbye and thanks",
]
