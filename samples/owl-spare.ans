[0m[2J[22H[21H[0;32;40mллллллллллллпппппппппппп[0;37;40m          [0;36;40mШЭЭЭЭЭЭЭЭЭЭЭЭЭЭЭЭЭЭЭЭЭЭЭЭЭЭЭЭЭЭЭЭЭЭЭЭЭЭЭЭМ[20H[0;37;40m          [0;33;40mпл[0;32;43mммммммммм[0;32;40mмммллллллл[0;37;40m   [0;36;40mК[0;1;37;40m           Your sysop is Ann            [0;36;40mК[19H[0;37;40m        [0;33;40mлллл[0;33;47mм[0;37;40mллллл[0;33;47mм[0;33;40mлллл[0;37;40m           [0;36;40mК[0;1;37;40m          555-0134 њ 2400 baud          [0;36;40mК[18H[0;37;40m      [0;33;40mпллл[0;33;47mм[0;37;40mллллллллл[0;33;47mм[0;33;40mлллп[0;37;40m         [0;36;40mК[0;1;37;40m         Welcome, night caller!         [0;36;40mК[17H[0;37;40m     [0;33;40mплллл[0;37;40mллллллллллл[0;33;40mллллп[0;37;40m        [0;36;40mЩЭЭЭЭЭЭЭЭЭЭЭЭЭЭЭЭЭЭЭЭЭЭЭЭЭЭЭЭЭЭЭЭЭЭЭЭЭЭЭЭЛ[16H[0;37;40m     [0;33;40mллллл[0;37;40mллллллллллл[0;33;40mллллл[15H[0;37;40m     [0;33;40mллллл[0;37;40mллллллллллл[0;33;40mллллл[0;37;40m             [0;1;37;40mљ[0;37;40m     [0;1;30;40mњ[0;1;37;40mљ[0;37;40m             [0;1;30;40m*[0;37;40m            [0;1;37;40mњ[14H[0;37;40m     [0;33;40mллллл[0;37;40mллллллллллл[0;33;40mллллл[0;37;40m        [0;1;30;40m*[0;37;40m            [0;1;37;40mњ[0;37;40m       [0;1;30;40mњ[0;37;40m            [0;1;37;40m*[0;37;40m [0;1;37;40mљ[13H[0;37;40m     [0;33;40mлллллл[0;37;43mм[0;37;40mллллллл[0;37;43mм[0;33;40mлллллл[0;37;40m            [0;1;30;40mљ[0;37;40m                     [0;1;30;40m*[0;37;40m  [0;1;37;40m*[12H[0;37;40m     [0;33;40mлллллллл[0;37;43mммммм[0;33;40mлллллллл[0;37;40m      [0;1;30;40mљ[0;37;40m  [0;1;30;40mњ[0;37;40m                  [0;1;37;40m*[0;37;40m            [0;1;30;40m*[0;37;40m  [0;1;30;40mљ[0;37;40m  [0;1;37;40m*[11H[0;37;40m      [0;33;40mллллллллллллллллллл[0;37;40m      [0;1;37;40m*[0;1;30;40mњ[0;37;40m          љ    [0;1;37;40mњ[0;37;40m             [0;1;37;40mљ[0;37;40m       [0;1;37;40mљ[10H[0;37;40m       [0;33;40mлллллллл[0;1;31;40mл[0;33;40mлллллллл[9H[0;37;40m     [0;33;40mплл[0;1;33;43mппппп[0;33;40mл[0;1;31;40mллл[0;33;40mл[0;1;33;43mппппп[0;33;40mллп[0;37;40m              [0;34;40mлллллл[0;37;40m    [0;34;40mлл[0;37;40m      [0;34;40mлл[0;37;40m  [0;34;40mлллллллллл[8H[0;37;40m     [0;33;40mлл[0;1;33;40mллмммлл[0;33;40mллл[0;1;33;40mллмммлл[0;33;40mлл[0;37;40m            [0;36;40mлл[0;37;40m      [0;36;40mлл[0;37;40m  [0;36;40mлллл[0;37;40m  [0;36;40mлллл[0;37;40m  [0;36;40mлл[7H[0;37;40m     [0;33;40mлл[0;1;33;40mлл[0;37;40m   [0;1;33;40mлл[0;33;40mллл[0;1;33;40mлл[0;37;40m   [0;1;33;40mлл[0;33;40mлл[0;37;40m            [0;1;36;40mлл[0;37;40m      [0;1;36;40mлл[0;37;40m  [0;1;36;40mлл[0;37;40m  [0;1;36;40mлл[0;37;40m  [0;1;36;40mлл[0;37;40m  [0;1;36;40mлл[6H[0;37;40m     [0;33;40mлл[0;1;33;43mм[0;1;33;40mллллл[0;1;33;43mм[0;33;40mллл[0;1;33;43mм[0;1;33;40mллллл[0;1;33;43mм[0;33;40mлл[0;37;40m            [0;1;36;40mлл[0;37;40m      [0;1;36;40mлл[0;37;40m  [0;1;36;40mлл[0;37;40m      [0;1;36;40mлл[0;37;40m  [0;1;36;40mлл[5H[0;37;40m     [0;33;40mплллллллллллллллллллп[0;37;40m              [0;1;37;40mлллллл[0;37;40m    [0;1;37;40mлл[0;37;40m      [0;1;37;40mлл[0;37;40m  [0;1;37;40mлл[4H[0;37;40m     [0;33;40mллллллллллллллллллллл[0;37;40m                              [0;1;37;40mљ[0;37;40m     [0;1;30;40mњ[0;37;40m  [0;1;37;40mњ[0;37;40m          [0;1;30;40mљ[3H[0;37;40m     [0;33;40mлллм[0;37;40m             [0;33;40mмллл[0;37;40m            [0;1;36;40mT H E   N I G H T[0;1;37;40mњ[0;37;40m           [0;1;37;40mњ[0;37;40m      [0;1;30;40m*[2H[0;37;40m     [0;33;40mлм[0;37;40m                 [0;33;40mмл[0;37;40m    [0;1;37;40mњ[0;37;40m                         [0;1;37;40mњ[0;37;40m       [0;1;37;40m*[1H[0;37;40m                                 [0;1;30;40mљљ[0;37;40m [0;1;30;40mњ[0;37;40m  [0;1;30;40mљ[0;37;40m          [0;1;37;40mљљ[0;37;40m            [0;1;30;40mњ[0;37;40m    [0;1;37;40mљ[0m
