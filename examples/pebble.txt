// Pebble, a small font to try bigfont on. It has ASCII, Russian capitals, some accents and boxes.

chars U+0020 ! " # $ % & ' ( ) * + - . / :
..... ..#.. .#.#. .#.#. ..#.. ##..# .##.. ..#.. ...#. .#... ..... ..... ..... ..... ....# .....
..... ..#.. .#.#. .#.#. .#### ##..# #..#. ..#.. ..#.. ..#.. #.#.# ..#.. ..... ..... ....# .....
..... ..#.. ..... ##### #.#.. ...#. #.#.. ..... .#... ...#. .###. ..#.. ..... ..... ...#. ..#..
..... ..#.. ..... .#.#. .###. ..#.. .#... ..... .#... ...#. ##### ##### ##### ..... ..#.. .....
..... ..#.. ..... ##### ..#.# .#... #.#.# ..... .#... ...#. .###. ..#.. ..... ..... .#... .....
..... ..... ..... .#.#. ####. #..## #..#. ..... ..#.. ..#.. #.#.# ..#.. ..... ..... #.... .....
..... ..#.. ..... .#.#. ..#.. #..## .##.# ..... ...#. .#... ..... ..... ..... ..#.. #.... ..#..

chars 0 1 2 3 4 5 6 7 8 9 < = > ? @ `
.###. ..#.. .###. .###. ...#. ##### ..##. ##### .###. .###. ...#. ..... .#... .###. .###. .#...
#...# .##.. #...# #...# ..##. #.... .#... ....# #...# #...# ..#.. ..... ..#.. #...# #...# ..#..
#..## ..#.. ....# ....# .#.#. ####. #.... ...#. #...# #...# .#... ##### ...#. ....# #.### .....
#.#.# ..#.. ...#. ..##. #..#. ....# ####. ..#.. .###. .#### #.... ..... ....# ...#. #.#.# .....
##..# ..#.. ..#.. ....# ##### ....# #...# ..#.. #...# ....# .#... ##### ...#. ..#.. #.### .....
#...# ..#.. .#... #...# ...#. #...# #...# ..#.. #...# ...#. ..#.. ..... ..#.. ..... #.... .....
.###. .###. ##### .###. ...#. .###. .###. ..#.. .###. .##.. ...#. ..... .#... ..#.. .###. .....

chars A B C D E F G H I J K L M N O P
.###. ####. .###. ####. ##### ##### .###. #...# .###. ....# #...# #.... #...# #...# .###. ####.
#...# #...# #...# #...# #.... #.... #...# #...# ..#.. ....# #..#. #.... ##.## #...# #...# #...#
#...# #...# #.... #...# #.... #.... #.... #...# ..#.. ....# #.#.. #.... #.#.# ##..# #...# #...#
##### ####. #.... #...# ####. ####. #.### ##### ..#.. ....# ##... #.... #.#.# #.#.# #...# ####.
#...# #...# #.... #...# #.... #.... #...# #...# ..#.. ....# #.#.. #.... #...# #..## #...# #....
#...# #...# #...# #...# #.... #.... #...# #...# ..#.. #...# #..#. #.... #...# #...# #...# #....
#...# ####. .###. ####. ##### #.... .###. #...# .###. .###. #...# ##### #...# #...# .###. #....

chars Q R S T U V W X Y Z [ \ ] ^ { }
.###. ####. .#### ##### #...# #...# #...# #...# #...# ##### .###. #.... .###. ..#.. ...## ##...
#...# #...# #.... ..#.. #...# #...# #...# #...# #...# ....# .#... #.... ...#. .#.#. ..#.. ..#..
#...# #...# #.... ..#.. #...# #...# #...# .#.#. .#.#. ...#. .#... .#... ...#. ..... ..#.. ..#..
#...# ####. .###. ..#.. #...# #...# #.#.# ..#.. ..#.. ..#.. .#... ..#.. ...#. ..... .#... ...#.
#.#.# #.#.. ....# ..#.. #...# .#.#. #.#.# .#.#. ..#.. .#... .#... ...#. ...#. ..... ..#.. ..#..
#..#. #..#. ....# ..#.. #...# .#.#. ##.## #...# ..#.. #.... .#... ....# ...#. ..... ..#.. ..#..
.##.# #...# ####. ..#.. .###. ..#.. #...# #...# ..#.. ##### .###. ....# .###. ..... ...## ##...

chars a b c d e f h i k l m n o r s t
..... #.... ..... ....# ..... ..##. #.... ..#.. #.... .##.. ..... ..... ..... ..... ..... .#...
..... #.... ..... ....# ..... .#..# #.... ..... #.... ..#.. ..... ..... ..... ..... ..... .#...
.###. ####. .#### .#### .###. .#... ####. .##.. #..#. ..#.. ##.#. ####. .###. #.##. .#### ####.
....# #...# #.... #...# #...# ###.. #...# ..#.. #.#.. ..#.. #.#.# #...# #...# ##..# #.... .#...
.#### #...# #.... #...# ##### .#... #...# ..#.. ###.. ..#.. #.#.# #...# #...# #.... .###. .#...
#...# #...# #.... #...# #.... .#... #...# ..#.. #..#. ..#.. #.#.# #...# #...# #.... ....# .#..#
.#### ####. .#### .#### .###. .#... #...# .###. #...# .###. #.#.# #...# .###. #.... ####. ..##.

chars u v w x z | ~ ß U+FFFD ∞
..... ..... ..... ..... ..... ..#.. ..... .##.. ##### .........
..... ..... ..... ..... ..... ..#.. ..... #..#. #...# .........
#...# #...# #...# #...# ##### ..#.. .##.# #..#. ###.# .###.###.
#...# #...# #...# .#.#. ...#. ..#.. #..#. #.#.. ##.## #...#...#
#...# #...# #.#.# ..#.. ..#.. ..#.. ..... #..#. ##### #...#...#
#...# .#.#. #.#.# .#.#. .#... ..#.. ..... #...# ##.## .###.###.
.#### ..#.. .#.#. #...# ##### ..#.. ..... #.##. ##### .........

// Eleven of these are drawn like Latin letters, so they'll share their slots.
chars А Б В Г Д Е Ж З И К Л М Н О П Р
.###. ##### ####. ##### ..##. ##### #.#.# ####. #...# #...# ..### #...# #...# .###. ##### ####.
#...# #.... #...# #.... .#.#. #.... #.#.# ....# #...# #..#. .#..# ##.## #...# #...# #...# #...#
#...# #.... #...# #.... .#.#. #.... .###. ....# #..## #.#.. .#..# #.#.# #...# #...# #...# #...#
##### ####. ####. #.... .#.#. ####. ..#.. .###. #.#.# ##... .#..# #.#.# ##### #...# #...# ####.
#...# #...# #...# #.... .#.#. #.... .###. ....# ##..# #.#.. .#..# #...# #...# #...# #...# #....
#...# #...# #...# #.... ##### #.... #.#.# ....# #...# #..#. .#..# #...# #...# #...# #...# #....
#...# ####. ####. #.... #...# ##### #.#.# ####. #...# #...# #...# #...# #...# .###. #...# #....

chars С Т У Ф Х Ц Ч Ш Щ Ъ Ы Ь Э Ю Я
.###. ##### #...# ..#.. #...# #..#. #...# #.#.# #.#.# ##... #...# #.... .###. #..#. .####
#...# ..#.. #...# .###. #...# #..#. #...# #.#.# #.#.# .#... #...# #.... #...# #.#.# #...#
#.... ..#.. #...# #.#.# .#.#. #..#. #...# #.#.# #.#.# .#... #...# #.... ....# #.#.# #...#
#.... ..#.. .#### #.#.# ..#.. #..#. .#### #.#.# #.#.# .###. ##..# ####. ..### ###.# .####
#.... ..#.. ....# #.#.# .#.#. #..#. ....# #.#.# #.#.# .#..# #.#.# #...# ....# #.#.# ..#.#
#...# ..#.. #...# .###. #...# ##### ....# #.#.# ##### .#..# #.#.# #...# #...# #.#.# .#..#
.###. ..#.. .###. ..#.. #...# ....# ....# ##### ....# .###. ##..# ####. .###. #..#. #...#

// Accents for composing. Only their ink matters, and the grave, circumflex and tilde are ASCII's.
chars U+0301 U+0306 U+0308 U+030A U+030C U+0327 U+0328
..# #...# ... .#. #.# ..# #.
.#. .###. #.# #.# .#. ##. ##
... ..... ... .#. ... ... ..

descent 2
chars g j p q y , ; _
..... ...#. ..... ..... ..... ..... ..... .....
..... ..... ..... ..... ..... ..... ..... .....
.#### ..##. ####. .#### #...# ..... ..#.. .....
#...# ...#. #...# #...# #...# ..... ..... .....
#...# ...#. #...# #...# #...# ..... ..... .....
#...# ...#. #...# #...# #...# ..... ..... .....
.#### ...#. ####. .#### .#### ..#.. ..#.. .....
....# #..#. #.... ....# ....# ..#.. ..#.. #####
.###. .##.. #.... ....# .###. .#... .#... .....

// A line-drawing character fills its whole grid, and is extended to the edges of any cell.
chars ─ │ ┌ ┐ └ ┘ ├ ┤ ┬ ┴ ┼
... .#. ... ... .#. .#. .#. .#. ... .#. .#.
### .#. .## ##. .## ##. .## ##. ### ### ###
... .#. .#. .#. ... ... .#. .#. .#. ... .#.

chars ═ ║ ╔ ╗ ╚ ╝
..... .#.#. ..... ..... .#.#. .#.#.
##### .#.#. .#### ####. .#.## ##.#.
..... .#.#. .#... ...#. .#... ...#.
##### .#.#. .#.## ##.#. .#### ####.
..... .#.#. .#.#. .#.#. ..... .....

chars █ ▀ ▄ ▌ ▐ ░ ▒ ▓
## ## .. #. .# #. #. #.
## .. ## #. .# .. .# ##
