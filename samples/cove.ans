[0m[2J
[0;37;40m                  [0;1;33;40m€€€€€€€€[0;37;40m    [0;1;33;40m€€€€€€[0;37;40m    [0;1;33;40m€€[0;37;40m      [0;1;33;40m€€[0;37;40m  [0;1;33;40m€€€€€€€€€€
[0;37;40m                [0;1;33;40m€€[0;37;40m          [0;1;33;40m€€[0;37;40m      [0;1;33;40m€€[0;37;40m  [0;1;33;40m€€[0;37;40m      [0;1;33;40m€€[0;37;40m  [0;1;33;40m€€
[0;37;40m                [0;1;31;40m€€[0;37;40m          [0;1;31;40m€€[0;37;40m      [0;1;31;40m€€[0;37;40m  [0;1;31;40m€€[0;37;40m      [0;1;31;40m€€[0;37;40m  [0;1;31;40m€€€€€€€€
[0;37;40m                [0;1;31;40m€€[0;37;40m          [0;1;31;40m€€[0;37;40m      [0;1;31;40m€€[0;37;40m    [0;1;31;40m€€[0;37;40m  [0;1;31;40m€€[0;37;40m    [0;1;31;40m€€
[0;37;40m                  [0;31;40m€€€€€€€€[0;37;40m    [0;31;40m€€€€€€[0;37;40m        [0;31;40m€€[0;37;40m      [0;31;40m€€€€€€€€€€

[0;37;40m                        [0;33;40m€
[0;37;40m                        [0;33;40m€[0;37;40m [0;1;37;40m€€€‹
[0;37;40m                        [0;33;40m€[0;37;40m [0;1;37;40m€€€€€‹
[0;37;40m                     ‹€ [0;33;40m€[0;37;40m [0;1;37;40m€€€€€€€‹
[0;37;40m                   ‹€€€ [0;33;40m€[0;37;40m [0;1;37;40m€€€€€€€€€‹[0;37;40m                      [0;1;31;40m‹‹‹‹‹‹‹‹‹
[0;37;40m                 ‹€€€€€ [0;33;40m€[0;37;40m [0;1;37;40m€€€€€€€€€€€‹[0;37;40m                 [0;1;31;40m‹‹€€€€€€€€€€€‹‹
[0;37;40m               ‹€€€€€€€ [0;33;40m€[0;37;40m [0;1;37;40m€€€€€€€€€€€€€‹[0;37;40m              [0;1;31;40m‹€€€[0;1;31;43mﬂ[0;1;33;40m€€€€€€€[0;1;31;43mﬂ[0;1;31;40m€€€‹
[0;37;40m             ‹€€€€€€€€€ [0;33;40m€[0;37;40m [0;1;37;40m€€€€€€€€€€€€€€€‹[0;37;40m           [0;1;31;40m€€€[0;1;31;43mﬂ[0;1;33;40m€€€€€€€€€€€[0;1;31;43mﬂ[0;1;31;40m€€€
[0;37;40m          [0;33;40m‹‹‹‹‹‹‹‹‹‹‹‹‹‹€‹‹‹‹‹‹‹‹‹‹‹‹‹‹‹‹‹‹‹‹[0;37;40m        [0;1;31;40m€€€[0;1;33;40m€€€€€€€€€€€€€[0;1;31;40m€€€
[0;37;40m           [0;33;40mﬂ€€€€€€€€€€€€€€€€€€€€€€€€€€€€€€€ﬂ[0;37;40m         [0;1;31;40m€€€[0;1;33;40m€€€€€€€€€€€€€[0;1;31;40m€€€
[0;37;40m             [0;33;40mﬂ€€€€€€€€€€€€€€€€€€€€€€€€€€€ﬂ[0;37;40m           [0;1;31;40m€€€[0;1;33;40m€€€€€€€€€€€€€[0;1;31;40m€€€
[0;34;40m€‹‹‹‹‹‹€€€€€€‹‹[0;34;43m‹‹‹‹[0;34;40m€€€€€€€[0;34;43m‹‹‹‹‹‹[0;34;40m€€€€€€[0;34;43m‹‹[0;34;40m‹‹‹‹€€€€€€€‹‹[0;1;31;44mﬂﬂﬂﬂ[0;34;40m€€€€€€[0;1;33;44mﬂﬂﬂﬂﬂ[0;1;31;44mﬂﬂ[0;34;40m€€€€€€‹‹‹
[0;34;40m€€€€€€€€€€€€€€€€€€€€€€€€€€€€€€€€€€€€€€€€€€€€€€€€€€€€€€€€€€€€€€€€€€€€€€€€€€€€€€€
[0;34;40m€€€€€€€€€€€€€€€€€€€€€€€€€€€€€€€€€€€€€€€€€€€€€€€€€€€€€€€€€€€€€€€€€€€€€€€€€€€€€€€
[0;34;40m€€€€€€€€€€€€€€€€€€€€€€€€€€€€€€€€€€€€€€€€€€€€€€€€€€€€€€€€€€€€€€€€€€€€€€€€€€€€€€€
[0;34;40m€€€€€€€€€€€€€€€€€€€€€€€€€€€€€€€€€€€€€€€€€€€€€€€€€€€€€€€€€€€€€€€€€€€€€€€€€€€€€€€
[0;34;40m€€€€€€€€€€€€€€€€€€€€€€€€€€€€€€€€€€€€€€€€€€€€€€€€€€€€€€€€€€€€€€€€€€€€€€€€€€€€€€€
[0;34;40m€€€€€€€€€€€€€€€€€€€€€€€€€€€€€€€€€€€€€€€€€€€€€€€€€€€€€€€€€€€€€€€€€€€€€€€€€€€€€€€
[0;34;40m€€€€€€€€€€€€€€€€€€€€€€€€€€€€€€€€€€€€€€€€€€€€€€€€€€€€€€€€€€€€€€€€€€€€€€€€€€€€€€€
[0;34;40m€€€€€€€€€€€€[0;1;33;40m><(((¯>[0;34;40m€€€€€€€€€€€€€€€€€€€€€€€€€€€€€€€€€€€€€€€€€€€€€€€€€€€€€€€€€€€€
[0;34;40m€€€€€€€€€€€€€€€€€€€€€€€€€€€€€€€€€€€€€€€€€€€€€€€€€€€€€€€€€€€€€€€€€€€€€€€€€€€€€€€
[0;34;40m≤≤≤≤≤≤≤≤≤≤≤≤≤≤≤≤≤≤≤≤≤≤≤≤≤≤≤≤≤≤≤≤≤≤≤≤≤≤≤≤≤≤≤≤≤≤≤≤≤≤≤≤≤≤≤≤≤≤≤≤≤≤≤≤≤≤≤≤≤≤≤≤≤≤≤≤≤≤≤
[0;34;40m≤≤≤≤≤≤≤≤≤≤≤≤≤≤≤≤≤≤≤≤≤≤≤≤≤≤≤≤≤≤≤≤≤≤≤≤≤≤≤≤≤≤≤≤≤≤≤≤≤≤≤≤≤≤≤≤≤≤≤≤≤≤≤≤≤≤≤≤≤≤≤≤≤≤≤≤≤≤≤
[0;34;40m≤≤≤≤≤≤≤≤≤≤≤≤≤≤≤≤≤≤≤≤≤≤≤≤≤≤≤≤≤≤≤≤≤≤≤≤≤≤≤≤≤≤≤≤≤≤≤≤≤≤≤≤≤≤≤[0;1;32;40m<¯)))><[0;34;40m≤≤≤≤≤≤≤≤≤≤≤≤≤≤≤≤≤
[0;34;40m≤≤≤≤≤≤≤≤≤≤≤≤≤≤≤≤≤≤≤≤≤≤≤≤≤≤≤≤≤≤≤≤≤≤≤≤≤≤≤≤≤≤≤≤≤≤≤≤≤≤≤≤≤≤≤≤≤≤≤≤≤≤≤≤≤≤≤≤≤≤≤≤≤≤≤≤≤≤≤
[0;34;40m≤≤≤≤≤≤≤≤≤≤≤≤≤≤≤≤≤≤≤≤≤≤≤≤≤≤≤≤≤≤≤≤≤≤≤≤≤≤≤≤≤≤≤≤≤≤≤≤≤≤≤≤≤≤≤≤≤≤≤≤≤≤≤≤≤≤≤≤≤≤≤≤≤≤≤≤≤≤≤
[0;34;40m≤≤≤≤≤≤≤≤≤≤≤≤≤≤≤≤≤≤≤≤≤≤≤≤≤≤≤≤≤≤≤≤≤≤≤≤≤≤≤≤≤≤≤≤≤≤≤≤≤≤≤≤≤≤≤≤≤≤≤≤≤≤≤≤≤≤≤≤≤≤≤≤≤≤≤≤≤≤≤
[0;34;40m±±±±±±±±±±±±±±±±±±±±±±±±±±±±±±±±±±±±±±±±±±±±±±±±±±±±±±±±±±±±±±±±±±±±±±±±±±±±±±±
[0;34;40m±±±±±±±±±±±±±±±±±±[0;33;40m…ÕÕÕÕÕÕÕÕÕÕÕÕÕÕÕÕÕÕÕÕÕÕÕÕÕÕÕÕÕÕÕÕÕÕÕÕÕÕÕÕª[0;34;40m±±±±±±±±±±±±±±±±±±±
[0;34;40m±±±±±±±±±±±±±±±±±±[0;33;40m∫[0;1;33;40m      You have reached the bottom       [0;33;40m∫[0;34;40m±±±±±±±±±±±±±±±±±±±
[0;34;40m±±±±±±±±±±±±±±±±±±[0;33;40m∫[0;1;33;40m    of Pirate Cove. No landlubbers!     [0;33;40m∫[0;34;40m±±±±±±±±±±±±±±±±±±±
[0;34;40m±±±±±±±±±±±±±±±±±±[0;33;40m»ÕÕÕÕÕÕÕÕÕÕÕÕÕÕÕÕÕÕÕÕÕÕÕÕÕÕÕÕÕÕÕÕÕÕÕÕÕÕÕÕº[0;34;40m±±±±±±±±±±±±±±±±±±±
[0;34;40m±±±±±±±±±±±±±±±±±±±±±±±±±±±±±±±±±±±±±±±±±±±±±±±±±±±±±±±±±±±±±±±±±±±±±±±±±±±±±±±
[0;34;40m∞∞∞∞∞∞∞∞∞∞∞∞∞∞∞∞∞∞∞∞∞∞∞∞∞∞∞∞∞∞∞∞∞∞∞∞∞∞∞∞∞∞∞∞∞∞∞∞∞∞∞∞∞∞∞∞∞∞∞∞∞∞∞∞∞∞∞∞∞∞∞∞∞∞∞∞∞∞∞
[0;34;40m∞∞∞∞∞∞∞∞∞∞∞∞∞∞∞∞∞∞∞∞∞∞∞∞∞∞∞∞∞∞∞∞∞∞∞∞∞∞∞∞∞∞∞∞∞∞∞∞∞∞∞∞∞∞∞∞∞∞∞∞∞∞∞∞∞∞∞∞∞∞∞∞∞∞∞∞∞∞∞
[0;34;40m∞∞∞∞∞∞∞∞∞∞∞∞∞∞∞∞∞∞∞∞∞∞∞∞∞∞∞∞∞∞∞∞∞∞∞∞∞∞∞∞∞∞∞∞∞∞∞∞∞∞∞∞∞∞∞∞∞∞∞∞∞∞∞∞∞∞∞∞∞∞∞∞∞∞∞∞∞∞∞
[0;34;40m∞∞∞∞∞∞∞∞∞∞∞∞∞∞∞∞∞∞∞∞∞∞∞∞∞∞∞∞∞∞∞∞∞∞∞∞∞∞∞∞∞∞∞∞∞∞∞∞∞∞∞∞∞∞∞∞∞∞∞∞∞∞∞∞∞∞∞∞∞∞∞∞∞∞∞∞∞∞∞[0m
