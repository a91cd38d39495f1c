# A small seaside station. README.md describes the format.
station GULLFAX

page 100 popularity 50
links 101 200 300 400
picture {blue}{background}{yellow-blocks}
:
:
:
:...####.##.##.##....##....#####..###..##.##........###.........###
:..##....##.##.##....##....##....##.##.##.##.......#####.......#####
:..##....##.##.##....##....##....##.##.##.##......##..###.....###..##
:..##.##.##.##.##....##....####..#####..###.......#....###...###....#
:..##.##.##.##.##....##....##....##.##.##.##............###.###
:..##.##.##.##.##....##....##....##.##.##.##.............#####
:...####..###..#####.#####.##....##.##.##.##..............###
:
:
picture {cyan}{background}{blue-blocks}
:##########################################################################
:####....####....####....####....####....####....####....####....####....##
:
|
|{yellow}{double}  Good evening, Shingle Bay
|
|
|{cyan}  News .........................{white}101
|
|{cyan}  Sport ........................{white}200
|
|{cyan}  Weather ......................{white}300
|
|{cyan}  Quiz .........................{white}400
|
|{cyan}  Test card ....................{white}888
|
|{green}  Dial a page, or press a color
|
|
|{red}News     {green}Sport    {yellow}Weather  {cyan}Quiz

page 101 popularity 30
links 100 200 300 400
picture {red}{background}{white-blocks}
:
:
:##..##.#####.##...##..####
:###.##.##....##...##.##
:######.####..##.#.##..###
:##.###.##....#######....##
:##..##.#####..##.##..####
:
:
|
|{yellow}{double}Gull makes off with mayor's chain
|
|
| A herring gull took the chain of
| office at the opening of the new pier
| this afternoon.
|
|{cyan}It was last seen on the lighthouse,
|{cyan}wearing it.
|
|{green}"We are in talks," said the mayor.
|
|
|
|
|
|
|
|{red}Index    {green}Sport    {yellow}Weather  {cyan}Quiz

page 200 popularity 20
links 100 101 300 400
picture {green}{background}{blue-blocks}
:
:
:.####.####...###..####..######
:##....##.##.##.##.##.##...##
:.###..####..##.##.####....##
:...##.##....##.##.##.##...##
:####..##.....###..##.##...##
:
:
|
|{cyan}HARBOR CUP FINAL{red}{flash}LIVE
|
|{white}{double} Shingle Bay {yellow}1 - 1{white} Puffin Rovers
|
|
|{green} Haddock 12          Sprat 58
|
| The tide is now in the penalty area.
|
|
|
|
|
|
|
|
|
|
|{red}Index    {green}News     {yellow}Weather  {cyan}Quiz

page 300 popularity 15
links 100 101 200 400
picture {cyan}{background}{blue-blocks}
:
:
:##...##.#####..###..######.##.##.#####.####
:##...##.##....##.##...##...##.##.##....##.##
:##.#.##.####..#####...##...#####.####..####
:#######.##....##.##...##...##.##.##....##.##
:.##.##..#####.##.##...##...##.##.#####.##.##
:
:
|
picture {blue}{background}{yellow-blocks}
:..................#
:..................#
:..................#
:........##.................##
:.........###.............###...............#######
:...........#.....###.....#...............###########
:..............#########.................#############
:.............###########................##################
:............#############..............#####################
:............#############..........##########################
:.....####...#############...####..###########################
:............#############........###############################
:............#############........################################
:.............###########.........################################
:..............#########...........###############################
:...........#.....###.....#
:.........###.............###
:........##.................##
:..................#
:..................#
:..................#
picture {blue}{background}{separated}{cyan-blocks}
:..##..........##..........##..........##..........##..........##
:.####........####........####........####........####........####
:######....########....########....########....########....########....##
:########################################################################
:########################################################################
:########################################################################
|
|{yellow}Today   {white}Sunny spells      {green}18C
|{yellow}Tonight {white}Sea fog           {cyan} 9C
|{yellow}Tomorrow{white}Sideways rain     {cyan}12C
|
| High water at 19:42
|
|
|
|{red}Index    {green}News     {yellow}Sport    {cyan}Quiz

page 400 popularity 5
links 100 101 200 888
picture {magenta}{background}{yellow-blocks}
:
:
:.###...##.##.##.#####
:##.##..##.##.##....##
:##.##..##.##.##..###
:##.##..##.##.##.##
:.#####..###..##.#####
:
:
|
|{cyan}Why do seagulls fly over the sea?
|
|{yellow}{conceal}Over the bay, they'd be bagels.
|
|
|{cyan}What lies on the seabed and shakes?
|
|{yellow}{conceal}A nervous wreck.
|
|
|{green}Press{flash}REVEAL{steady}for the answers
|
|
|
|
|
|
|
|{red}Index    {green}News     {yellow}Sport    {cyan}Test card

# Nobody asks for this one, and it still goes out in every loop.
page 888 popularity 0
links 100
|
|{white-blocks}{hold}████{yellow-blocks}████{cyan-blocks}████{green-blocks}████{magenta-blocks}████{red-blocks}████{blue-blocks}████
|{white-blocks}{hold}████{yellow-blocks}████{cyan-blocks}████{green-blocks}████{magenta-blocks}████{red-blocks}████{blue-blocks}████
|{white-blocks}{hold}████{yellow-blocks}████{cyan-blocks}████{green-blocks}████{magenta-blocks}████{red-blocks}████{blue-blocks}████
|{white-blocks}{hold}████{yellow-blocks}████{cyan-blocks}████{green-blocks}████{magenta-blocks}████{red-blocks}████{blue-blocks}████
|{white-blocks}{hold}████{yellow-blocks}████{cyan-blocks}████{green-blocks}████{magenta-blocks}████{red-blocks}████{blue-blocks}████
|{white-blocks}{hold}████{yellow-blocks}████{cyan-blocks}████{green-blocks}████{magenta-blocks}████{red-blocks}████{blue-blocks}████
|{white-blocks}{hold}████{yellow-blocks}████{cyan-blocks}████{green-blocks}████{magenta-blocks}████{red-blocks}████{blue-blocks}████
|{white-blocks}{hold}████{yellow-blocks}████{cyan-blocks}████{green-blocks}████{magenta-blocks}████{red-blocks}████{blue-blocks}████
|{white-blocks}{hold}████{yellow-blocks}████{cyan-blocks}████{green-blocks}████{magenta-blocks}████{red-blocks}████{blue-blocks}████
|{white-blocks}{hold}████{yellow-blocks}████{cyan-blocks}████{green-blocks}████{magenta-blocks}████{red-blocks}████{blue-blocks}████
|{white-blocks}{hold}████{yellow-blocks}████{cyan-blocks}████{green-blocks}████{magenta-blocks}████{red-blocks}████{blue-blocks}████
|{white-blocks}{hold}████{yellow-blocks}████{cyan-blocks}████{green-blocks}████{magenta-blocks}████{red-blocks}████{blue-blocks}████
|{white-blocks}{hold}████{yellow-blocks}████{cyan-blocks}████{green-blocks}████{magenta-blocks}████{red-blocks}████{blue-blocks}████
|{white-blocks}{hold}████{yellow-blocks}████{cyan-blocks}████{green-blocks}████{magenta-blocks}████{red-blocks}████{blue-blocks}████
|
|{green-blocks}{double}🬭🬹█🬹🬭🬹█🬹🬭🬹█🬹🬭{white}TEST CARD{green-blocks}🬭🬹█🬹🬭🬹█🬹🬭🬹█🬹🬭
|
|
|{yellow}Do not adjust your set.
|
|
|{red}Index

page 200 at 14
picture {green}{background}{blue-blocks}
:
:
:.####.####...###..####..######
:##....##.##.##.##.##.##...##
:.###..####..##.##.####....##
:...##.##....##.##.##.##...##
:####..##.....###..##.##...##
:
:
|
|{cyan}HARBOR CUP FINAL{yellow}FULL TIME
|
|{white}{double} Shingle Bay {yellow}2 - 1{white} Puffin Rovers
|
|
|{green} Haddock 12, 90      Sprat 58
|
| Haddock swam in the winner.
|
|
|
|
|
|
|
|
|
|
|{red}Index    {green}News     {yellow}Weather  {cyan}Quiz

viewer Ann
0 100
8 red
12 green
20 yellow

viewer Bob
1 888
1.4 400
9 reveal
12 blue
18 777
