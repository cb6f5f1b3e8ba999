[0m[2J
                                       [0;31mм
                   [0;1;33m  ААААААБББББВВВВ [0;1;37mмлллм[0;1;33m ВВВВБББББАААААА
                   [0;1;33mААААААААБББББВВВВ [0;1;33mолллн[0;1;33m ВВВВБББББАААААААА
                   [0;37m                 [0;1;37mплллллп[0;37m
                                     [0;1;31mллллл
                                     [0;1;31mллллл
                                     [0;1;37mллллл
                                     [0;1;37mллллл
                                    [0;1;31mллллллл
                                    [0;1;31mллллллл
                                    [0;1;37mллллллл
                                    [0;1;37mллллллл
                                   [0;1;31mллллллллл
                                   [0;1;31mллллллллл
                             [0;1;30mмммлллллллллллллллммм
[0;34mллллллллллллллллллллллллллллллллллллллллллллллллллллллллллллллллллллллллллллллл
[0;34mВВВВВВВВВВВВВВВВВВВВВВВВВВВВВВВВВВВВВВВВВВВВВВВВВВВВВВВВВВВВВВВВВВВВВВВВВВВВВВВ
[0;34mБББББББББББББББББББББББББББББББББББББББББББББББББББББББББББББББББББББББББББББББ

[0;1;37m                        L I G H T H O U S E   P O I N T[0m[2J

              [0;36mЩЭЭЭЭЭЭЭЭЭЭЭЭЭЭЭЭЭЭЭЭЭЭЭЭЭЭЭЭЭЭЭЭЭЭЭЭЭЭЭЭЭЭЭЭЭЭЭЭЭЭЛ
              [0;36mК[0;1;33m                   House rules                    [0;36mК
              [0;36mК[0;37m                                                  [0;36mК
              [0;36mК[0;37m  1. One account each, under your real name.      [0;36mК
              [0;36mК[0;37m  2. Calls are limited to 45 minutes a day.       [0;36mК
              [0;36mК[0;37m  3. Check your uploads for viruses.              [0;36mК
              [0;36mК[0;37m  4. Be kind to newcomers.                        [0;36mК
              [0;36mШЭЭЭЭЭЭЭЭЭЭЭЭЭЭЭЭЭЭЭЭЭЭЭЭЭЭЭЭЭЭЭЭЭЭЭЭЭЭЭЭЭЭЭЭЭЭЭЭЭЭМ[0;44m[2J


[0;1;33;44m                            Lighthouse Point, node 1

[0;1;37;44m                      Type your name, or NEW to sign up.

                      Login: [0;30;47m                           [0m
