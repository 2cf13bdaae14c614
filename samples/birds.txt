................................................................................
.......#######.x#######.x#######.x#######.x#######.x#######.x#######.x###.......
.......#.....#..#.....#..#.....#..#.....#..#.....#..#.....#..#.....#..#.........
.......#.###.#.x#.###.#.x#.###.#.x#.###.#.x#.###.#ox#.###.#.x#.###.#.x#.#.......
.......#.#...#..#.#...#..#.#...#..#.#...#..#.#...#..#.#...#..#.#...#..#.#.......
.......#.########.########.########.########.########.########.########.#.......
................................................................................
.#.#.#....................................................................#####.
.#.#.#.........................xxx............***.............................#.
.#.###........................xxxxx..........*****........................###.#.
.#............................xx.xxoo......##**x**........................#.#.#.
.#####............xx..........xxxxx..........*****..........**............#.#.#.
.x.x.#.............xxx.......xxxxx............*****.......***.............#...#.
.....#..............xxxx..xxxxxxxx............********..****..............#####.
.#####............xxxxxxxxx###xxxxx..........*****ooo*********............#.....
.#...#..............xxxxx#####xxxxx..........*****ooooo*****..............#.x.x.
.#.#.#................x#######xxxx............****ooooooo*................#####.
.#.#.#..............########xxxxx..............*****oooooooo..................#.
.#.###..................xxxxxxx..................*******..................###.#.
.#........................o..o....................#..#....................#.#.#.
.#####..............%%....o..o...%%%........%%%...#..#....%%..............#.#.#.
.x.x.#.............%%%%..oo.oo..%%%%........%%%%..##.##..%%%%.............#...#.
.....#..............%%/////////////........../////////////%%..............#####.
.#####............//////..%%%.....//........//.....%%%..//////............#.....
.#...#.....................%%%....................%%%.....................#.x.x.
.#.#.#....................................................................#####.
.#.#.#........................................................................#.
.#.###..........**..........xx....................##......../.............###.#.
.#.............*oo*........xoox..................#oo#......../............#.#.#.
.#####.....%%..*oo*........xoox..%%..........%%..#oo#.........///.%%......#.#.#.
.x.x.#....%%%%../*..........x/..%%%%........%%%%../#.........../.%%%%%....#...#.
.....#.....%%%./............../.%%%..........%%%./.............//..%%.....#####.
.#####.......//..%%........%%..//..............//..%%........%%%./........#.....
.#...#......./.%%%%%......%%%%%./............../.%%%%%......%%%%../*......#.x.x.
.#.#.#......///.%%..........%%.///............///.%%.........%%..*oo*.....#####.
.#.#.#...../....................../........../...................*oo*.........#.
.#.###..../......................../......../.....................**......###.#.
.#.........../........x..x................................................#.#.#.
.#####......./.%......x.xx................................................#.#.#.
.x.x.#......./%%%..#.xxxx.........................###.....................#...#.
.....#......./%%%..#.xxxx........................#####....................#####.
.#####.......//%...#xxxx.......................oo##.##....................#.....
.#...#.......//....##xxx.........................#####..........##........#.x.x.
.#.#.#......../...x##xx...........................#####.......###.........#####.
.#.#.#......../o..x###x...........................########..####..............#.
.#.###.......%/ooox###xx.........................#####xxx#########........###.#.
.#..........%%/...x####x.........................#####xxxxx#####..........#.#.#.
.#####......%%/o..xx###x..........................####xxxxxxx#............#.#.#.
.x.x.#......%./oooxx###xx..........................#####xxxxxxxx..........#...#.
.....#......../...xxxxxxxxxx.........................#######..............#####.
.#####......../....xxxxxxxxxx.........................o..o................#.....
.#...#......../%...xxxxxxx.xx...................%%%...o..o....%%..........#.x.x.
.#.#.#......../%%...xxxxxxxxx...................%%%%..oo.oo..%%%%.........#####.
.#.#.#.......//%%....xx..xxx...................../////////////%%..............#.
.#.###......./.%%.........o.....................//.....%%%..//////........###.#.
.#........................o...........................%%%.................#.#.#.
.#####....................................................................#.#.#.
................................................................................
.......#.########.########.########.########.########.########.########.#.......
.......#.#..#...#.#..#...#.#..#...#.#..#...#.#..#...#.#..#...#.#..#...#.#.......
.......#.#x.#.###.#x.#.###.#x.#.###.#x.#.###.#x.#.###.#x.#.###.#x.#.###.#.......
.........#..#.....#..#.....#..#.....#..#.....#..#.....#..#.....#..#.....#.......
.......###x.#######x.#######x.#######x.#######x.#######x.#######x.#######.......
................................................................................

x DMC 321 red
# DMC 823 navy
o DMC 725 gold
* DMC 3608 pink
% DMC 699 green
/ DMC 433 brown
