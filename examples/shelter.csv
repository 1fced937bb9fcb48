animal,date,event,species,born,name,home
C101,2025-04-14,intake,cat,2021-08-11,Pickle,Walsh
D102,2025-04-16,intake,dog,2021-05-21,Gus,Novak
C103,2025-04-17,intake,cat,2024-06-17,Clover,Kim
C104,2025-04-17,intake,cat,2014-12-08,Ivy,Duval
D105,2025-04-22,intake,dog,2025-02-22,Pickle,Lee
C106,2025-04-23,intake,cat,2020-01-30,Moose,Novak
C103,2025-04-24,adoption,,,,
D107,2025-04-24,intake,dog,2018-05-20,Nori,Ortiz
D108,2025-04-24,intake,dog,2024-07-16,Ziggy,Ortiz
C109,2025-04-27,intake,cat,2024-08-21,Basil,Moreau
D110,2025-04-28,intake,dog,2018-10-06,Goose,Duval
C111,2025-05-07,intake,cat,2018-06-18,Roscoe,Ortiz
D112,2025-05-07,intake,dog,2024-09-04,Boone,Novak
C106,2025-05-08,return,,,,
D102,2025-05-14,adoption,,,,
C113,2025-05-16,intake,cat,2023-12-20,Clover,Kim
D114,2025-05-20,intake,dog,2019-10-04,Cleo,Moreau
D105,2025-05-23,adoption,,,,
D115,2025-05-23,intake,dog,2021-05-19,Otis,Kim
D116,2025-05-24,intake,dog,2018-05-09,Goose,Novak
C117,2025-05-25,intake,cat,2024-10-10,Poppy,Ortiz
C104,2025-05-26,move,,,,Lee
D108,2025-05-27,adoption,,,,
D118,2025-05-28,intake,dog,2024-08-29,Pepper,Ortiz
D119,2025-05-31,intake,dog,2015-03-06,Poppy,Ortiz
C120,2025-06-01,intake,cat,2018-07-20,Hazel,Singh
C121,2025-06-03,intake,cat,2022-10-27,Tilly,Duval
D112,2025-06-04,adoption,,,,
D122,2025-06-06,intake,dog,2024-10-10,Mabel,Haddad
C109,2025-06-07,move,,,,Lee
D115,2025-06-07,adoption,,,,
C109,2025-06-08,adoption,,,,
D123,2025-06-11,intake,dog,2015-10-14,Waffles,Duval
D124,2025-06-11,intake,dog,2019-10-20,Basil,Walsh
D125,2025-06-12,intake,dog,2024-09-28,Clover,Haddad
D126,2025-06-14,intake,dog,2022-03-02,Ash,Walsh
C127,2025-06-19,intake,cat,2023-11-13,Goose,Walsh
D128,2025-06-19,intake,dog,2018-06-19,Tofu,Singh
D114,2025-06-22,adoption,,,,
C127,2025-06-23,adoption,,,,
C129,2025-06-23,intake,cat,2020-01-04,Rufus,Ortiz
C101,2025-06-24,move,,,,Moreau
D130,2025-06-24,intake,dog,2025-01-01,Juniper,Duval
D131,2025-06-24,intake,dog,2019-09-17,Ash,Okafor
C132,2025-06-24,intake,cat,2018-09-29,Roscoe,Novak
C133,2025-06-25,intake,cat,2024-12-30,Miso,Singh
C134,2025-06-26,intake,cat,2024-08-03,Winnie,Kim
D122,2025-06-27,adoption,,,,
C113,2025-06-28,move,,,,Okafor
D135,2025-06-29,intake,dog,2025-03-03,Pickle,Duval
D136,2025-06-30,intake,dog,2025-02-06,Mabel,Haddad
D137,2025-07-01,intake,dog,2025-05-08,Rufus,Singh
D130,2025-07-03,adoption,,,,
D138,2025-07-05,intake,dog,2025-03-17,Maple,Kim
D139,2025-07-06,intake,dog,2021-12-08,Winnie,Lee
D140,2025-07-06,intake,dog,2018-02-04,Mabel,Kim
C134,2025-07-08,adoption,,,,
D119,2025-07-09,adoption,,,,
D125,2025-07-10,adoption,,,,
D139,2025-07-11,adoption,,,,
D118,2025-07-12,adoption,,,,
D124,2025-07-13,move,,,,Novak
D137,2025-07-14,adoption,,,,
D128,2025-07-15,move,,,,Lee
C117,2025-07-18,move,,,,Novak
D124,2025-07-18,adoption,,,,
D107,2025-07-20,adoption,,,,
D136,2025-07-21,adoption,,,,
D138,2025-07-21,adoption,,,,
C111,2025-07-22,move,,,,Kim
D126,2025-07-23,adoption,,,,
C141,2025-07-26,intake,cat,2018-05-16,Roscoe,Moreau
C129,2025-07-27,adoption,,,,
C142,2025-07-27,intake,cat,2025-01-18,Fig,Novak
D143,2025-07-27,intake,dog,2020-01-20,Biscuit,Walsh
D144,2025-07-28,intake,dog,2012-11-03,Winnie,Lee
D145,2025-07-28,intake,dog,2016-07-16,Gus,Haddad
C133,2025-07-30,adoption,,,,
C146,2025-07-30,intake,cat,2023-03-13,Pepper,Walsh
C117,2025-07-31,adoption,,,,
C147,2025-07-31,intake,cat,2025-03-02,Nori,Kim
D125,2025-08-01,return,,,,Ortiz
C142,2025-08-05,adoption,,,,
D148,2025-08-05,intake,dog,2025-01-08,Marge,Ortiz
D149,2025-08-07,intake,dog,2025-04-11,Juniper,Novak
C150,2025-08-10,intake,cat,2022-10-01,Waffles,Walsh
D135,2025-08-11,adoption,,,,
D128,2025-08-12,adoption,,,,
D143,2025-08-14,adoption,,,,
C141,2025-08-15,transfer,,,,
C151,2025-08-16,intake,cat,2025-03-28,Hank,Ortiz
D144,2025-08-19,death,,,,
D152,2025-08-20,intake,dog,2025-03-27,Goose,Haddad
D153,2025-08-21,intake,dog,2024-12-07,Waffles,Ortiz
C147,2025-08-22,adoption,,,,
D154,2025-08-22,intake,dog,2023-03-07,Miso,Novak
D140,2025-08-23,adoption,,,,
D155,2025-08-23,intake,dog,2013-03-24,Poppy,Haddad
D156,2025-08-25,intake,dog,2020-11-01,Moose,Okafor
D131,2025-08-26,adoption,,,,
D152,2025-08-27,adoption,,,,
D149,2025-08-29,move,,,,Kim
D157,2025-08-29,intake,dog,2023-07-22,Tilly,Okafor
D158,2025-08-29,intake,dog,2020-01-27,Ash,Lee
D159,2025-08-31,intake,dog,2024-12-31,Bruno,Moreau
D160,2025-08-31,intake,dog,2018-10-24,Poppy,Walsh
C161,2025-08-31,intake,cat,2023-01-16,Winnie,Singh
D153,2025-09-02,adoption,,,,
C151,2025-09-03,adoption,,,,
D162,2025-09-03,intake,dog,2016-09-13,Dottie,Walsh
C163,2025-09-04,intake,cat,2017-06-11,Biscuit,Kim
C113,2025-09-05,adoption,,,,
D125,2025-09-07,adoption,,,,
C164,2025-09-07,intake,cat,2025-01-05,Olive,Okafor
D160,2025-09-08,adoption,,,,
D148,2025-09-09,adoption,,,,
D165,2025-09-11,intake,dog,2024-10-30,Pickle,Haddad
D159,2025-09-14,adoption,,,,
D166,2025-09-15,intake,dog,2024-12-31,Mochi,Haddad
D123,2025-09-16,adoption,,,,
D149,2025-09-17,adoption,,,,
D167,2025-09-18,intake,dog,2019-10-10,Scout,Haddad
D168,2025-09-18,intake,dog,2017-02-10,Sable,Novak
D169,2025-09-19,intake,dog,2022-10-13,Waffles,Ortiz
D154,2025-09-24,adoption,,,,
D165,2025-09-24,adoption,,,,
D170,2025-09-25,intake,dog,2025-04-04,Roscoe,Novak
D169,2025-09-29,adoption,,,,
D171,2025-09-29,intake,dog,2015-10-22,Poppy,Singh
D162,2025-09-30,return,,,,
C163,2025-10-02,move,,,,Haddad
C104,2025-10-04,move,,,,Walsh
C150,2025-10-04,adoption,,,,
C101,2025-10-05,move,,,,Duval
C172,2025-10-05,intake,cat,2025-02-16,Juniper,Ortiz
C161,2025-10-07,adoption,,,,
D170,2025-10-07,adoption,,,,
C146,2025-10-08,adoption,,,,
D155,2025-10-10,move,,,,Duval
C121,2025-10-11,move,,,,Novak
D173,2025-10-16,intake,dog,2016-01-17,Ivy,Haddad
D110,2025-10-20,adoption,,,,
D174,2025-10-21,intake,dog,2025-05-24,Ash,Ortiz
D156,2025-10-24,adoption,,,,
D145,2025-10-25,adoption,,,,
D168,2025-10-25,move,,,,Duval
D175,2025-10-25,intake,dog,2016-08-04,Ivy,Moreau
D116,2025-10-26,move,,,,Novak
D166,2025-10-26,adoption,,,,
C164,2025-10-27,adoption,,,,
D176,2025-10-27,intake,dog,2018-05-09,Marge,Lee
C177,2025-10-27,intake,cat,2017-06-03,Biscuit,Moreau
D178,2025-10-29,intake,dog,2025-01-05,Ash,Moreau
D174,2025-10-30,adoption,,,,
C179,2025-10-31,intake,cat,2025-01-31,Fig,Singh
D180,2025-11-08,intake,dog,2025-06-08,Pickle,Walsh
D181,2025-11-12,intake,dog,2024-06-04,Pearl,Haddad
D182,2025-11-15,intake,dog,2019-03-11,Hank,Lee
D183,2025-11-16,intake,dog,2024-04-23,Miso,Novak
C184,2025-11-16,intake,cat,2025-04-28,Duke,Novak
C185,2025-11-16,intake,cat,2023-10-26,Olive,Okafor
C132,2025-11-17,adoption,,,,
D167,2025-11-17,adoption,,,,
D186,2025-11-17,intake,dog,2022-10-18,Ziggy,Haddad
D155,2025-11-19,adoption,,,,
C179,2025-11-20,adoption,,,,
D176,2025-11-21,adoption,,,,
C177,2025-11-22,return,,,,
D158,2025-11-23,move,,,,Duval
C187,2025-11-23,intake,cat,2020-04-24,Moose,Kim
D188,2025-11-24,intake,dog,2025-05-17,Sable,Walsh
D173,2025-11-25,move,,,,Okafor
C163,2025-11-27,adoption,,,,
D158,2025-11-30,adoption,,,,
C172,2025-12-01,adoption,,,,
C189,2025-12-01,intake,cat,2025-04-11,Rufus,Haddad
D175,2025-12-02,move,,,,Moreau
D180,2025-12-02,move,,,,Walsh
D190,2025-12-03,intake,dog,2025-01-22,Tilly,Walsh
C191,2025-12-04,intake,cat,2018-09-07,Maple,Moreau
C120,2025-12-07,transfer,,,,
C184,2025-12-07,adoption,,,,
D192,2025-12-07,intake,dog,2020-11-07,Pepper,Kim
C193,2025-12-09,intake,cat,2020-11-18,Sable,Kim
D188,2025-12-10,transfer,,,,
D181,2025-12-12,move,,,,Duval
C104,2025-12-13,move,,,,Singh
D180,2025-12-13,adoption,,,,
D178,2025-12-14,adoption,,,,
D194,2025-12-16,intake,dog,2025-04-04,Dottie,Haddad
D182,2025-12-17,adoption,,,,
D195,2025-12-18,intake,dog,2018-09-01,Bruno,Ortiz
D196,2025-12-20,intake,dog,2021-12-09,Ziggy,Ortiz
D194,2025-12-21,adoption,,,,
D168,2025-12-27,transfer,,,,
C191,2025-12-27,adoption,,,,
C197,2025-12-28,intake,cat,2015-04-05,Pearl,Kim
C198,2025-12-28,intake,cat,2025-08-02,Sable,Lee
C199,2025-12-29,intake,cat,2018-08-12,Pepper,Duval
C187,2026-01-03,adoption,,,,
D190,2026-01-03,adoption,,,,
D200,2026-01-09,intake,dog,2025-02-20,Waffles,Ortiz
D201,2026-01-10,intake,dog,2025-04-04,Cleo,Lee
D202,2026-01-10,intake,dog,2025-07-16,Pip,Okafor
D171,2026-01-12,adoption,,,,
D192,2026-01-12,adoption,,,,
C203,2026-01-12,intake,cat,2021-12-03,Moose,Lee
C193,2026-01-13,move,,,,Kim
D195,2026-01-13,move,,,,Lee
C204,2026-01-13,intake,cat,2025-07-09,Juniper,Okafor
D190,2026-01-15,return,,,,Haddad
D186,2026-01-18,adoption,,,,
C205,2026-01-18,intake,cat,2025-02-27,Pearl,Kim
D206,2026-01-18,intake,dog,2020-05-18,Moose,Ortiz
C189,2026-01-20,adoption,,,,
C198,2026-01-21,adoption,,,,
D207,2026-01-21,intake,dog,2015-06-02,Sable,Singh
C197,2026-01-22,adoption,,,,
D195,2026-01-24,adoption,,,,
D202,2026-01-25,adoption,,,,
C208,2026-01-25,intake,cat,2025-08-26,Mabel,Lee
D209,2026-01-26,intake,dog,2022-09-16,Marge,Lee
D210,2026-01-29,intake,dog,2025-07-15,Hazel,Moreau
C111,2026-02-01,move,,,,Moreau
D200,2026-02-01,adoption,,,,
D190,2026-02-03,adoption,,,,
D211,2026-02-03,intake,dog,2025-07-10,Bruno,Novak
D201,2026-02-04,adoption,,,,
D116,2026-02-06,adoption,,,,
D207,2026-02-07,transfer,,,,
C212,2026-02-07,intake,cat,2015-03-10,Pip,Okafor
D192,2026-02-08,return,,,,Singh
D183,2026-02-09,adoption,,,,
C204,2026-02-09,adoption,,,,
D213,2026-02-09,intake,dog,2025-06-15,Pearl,Singh
D214,2026-02-09,intake,dog,2022-01-18,Ziggy,Okafor
D181,2026-02-10,adoption,,,,
D175,2026-02-11,move,,,,Lee
D211,2026-02-12,adoption,,,,
D210,2026-02-14,adoption,,,,
C205,2026-02-15,adoption,,,,
C208,2026-02-20,return,,,,
D173,2026-02-23,transfer,,,,
D206,2026-02-24,adoption,,,,
D209,2026-02-24,transfer,,,,
C215,2026-02-24,intake,cat,2025-10-04,Goose,Novak
C216,2026-02-24,intake,cat,2021-06-14,Moose,Singh
D217,2026-02-25,intake,dog,2013-07-31,Duke,Duval
D218,2026-02-25,intake,dog,2018-09-10,Tilly,Novak
C219,2026-02-27,intake,cat,2019-12-31,Hank,Duval
C212,2026-02-28,death,,,,
C216,2026-02-28,adoption,,,,
D220,2026-02-28,intake,dog,2025-05-14,Boone,Ortiz
C221,2026-03-01,intake,cat,2013-06-24,Dottie,Singh
D157,2026-03-02,move,,,,Novak
D214,2026-03-04,adoption,,,,
D213,2026-03-05,adoption,,,,
D222,2026-03-06,intake,dog,2019-01-26,Otis,Moreau
D223,2026-03-11,intake,dog,2017-07-29,Winnie,Okafor
C199,2026-03-12,move,,,,Haddad
D224,2026-03-13,intake,dog,2025-10-21,Mabel,Novak
C225,2026-03-14,intake,cat,2020-04-10,Fern,Novak
C185,2026-03-19,move,,,,Walsh
C226,2026-03-19,intake,cat,2025-06-04,Pearl,Novak
C227,2026-03-20,intake,cat,2021-01-30,Clover,Ortiz
D228,2026-03-20,intake,dog,2025-11-30,Gus,Novak
D229,2026-03-20,intake,dog,2021-01-02,Miso,Walsh
C215,2026-03-21,move,,,,Okafor
D222,2026-03-22,adoption,,,,
D230,2026-03-22,intake,dog,2021-04-18,Winnie,Lee
C104,2026-03-23,transfer,,,,
D231,2026-03-23,intake,dog,2013-06-09,Fern,Lee
D228,2026-03-24,adoption,,,,
C232,2026-03-24,intake,cat,2023-11-25,Ziggy,Kim
D217,2026-03-25,adoption,,,,
D233,2026-03-25,intake,dog,2025-12-23,Cleo,Ortiz
C234,2026-03-27,intake,cat,2025-08-02,Otis,Singh
C215,2026-03-28,adoption,,,,
C235,2026-04-02,intake,cat,2023-09-14,Roscoe,Haddad
D196,2026-04-03,adoption,,,,
C236,2026-04-03,intake,cat,2020-01-04,Duke,Walsh
C237,2026-04-04,intake,cat,2020-12-09,Goose,Lee
C221,2026-04-05,death,,,,
C226,2026-04-05,adoption,,,,
D224,2026-04-09,adoption,,,,
C234,2026-04-11,adoption,,,,
C225,2026-04-16,adoption,,,,
D238,2026-04-21,intake,dog,2025-11-13,Marge,Okafor
C239,2026-04-22,intake,cat,2025-10-01,Gus,Duval
D196,2026-04-23,return,,,,Haddad
D223,2026-04-25,move,,,,Duval
D240,2026-04-26,intake,dog,2025-09-29,Winnie,Lee
D220,2026-04-28,adoption,,,,
C237,2026-04-30,transfer,,,,
C241,2026-05-04,intake,cat,2019-05-03,Roscoe,Duval
D192,2026-05-07,adoption,,,,
D238,2026-05-08,adoption,,,,
D242,2026-05-08,intake,dog,2014-04-01,Boone,Ortiz
C239,2026-05-10,adoption,,,,
D243,2026-05-10,intake,dog,2026-02-02,Winnie,Haddad
C121,2026-05-12,move,,,,Duval
C244,2026-05-12,intake,cat,2025-11-28,Tofu,Lee
C227,2026-05-14,adoption,,,,
C245,2026-05-14,intake,cat,2022-11-25,Biscuit,Okafor
D246,2026-05-15,intake,dog,2020-05-17,Basil,Moreau
D229,2026-05-16,adoption,,,,
C247,2026-05-16,intake,cat,2016-12-22,Maple,Kim
D248,2026-05-19,intake,dog,2020-12-07,Rufus,Novak
D249,2026-05-19,intake,dog,2019-06-16,Pickle,Kim
C101,2026-05-21,move,,,,Kim
C219,2026-05-21,adoption,,,,
D240,2026-05-21,adoption,,,,
D243,2026-05-21,adoption,,,,
D250,2026-05-21,intake,dog,2025-07-25,Biscuit,Singh
C236,2026-05-23,move,,,,Haddad
C251,2026-05-23,intake,cat,2024-07-25,Otis,Singh
D252,2026-05-24,intake,dog,2026-01-17,Pickle,Novak
D252,2026-05-27,adoption,,,,
D229,2026-05-30,return,,,,Okafor
D233,2026-05-30,adoption,,,,
C203,2026-06-01,move,,,,Walsh
D253,2026-06-02,intake,dog,2026-01-06,Tofu,Walsh
D254,2026-06-03,intake,dog,2025-07-13,Biscuit,Singh
D175,2026-06-04,adoption,,,,
C255,2026-06-04,intake,cat,2017-04-25,Hazel,Moreau
D250,2026-06-06,adoption,,,,
D157,2026-06-07,move,,,,Haddad
D231,2026-06-07,move,,,,Lee
D248,2026-06-11,move,,,,Duval
D256,2026-06-11,intake,dog,2025-09-16,Winnie,Duval
D257,2026-06-12,intake,dog,2021-06-10,Miso,Ortiz
C258,2026-06-12,intake,cat,2016-07-01,Mochi,Walsh
C111,2026-06-15,move,,,,Moreau
C259,2026-06-16,intake,cat,2023-04-17,Poppy,Ortiz
C101,2026-06-19,adoption,,,,
D260,2026-06-19,intake,dog,2017-10-08,Pearl,Lee
C193,2026-06-20,move,,,,Duval
C261,2026-06-20,intake,cat,2026-03-28,Fig,Singh
D218,2026-06-21,move,,,,Walsh
C245,2026-06-24,move,,,,Kim
C232,2026-06-26,adoption,,,,
D262,2026-06-26,intake,dog,2021-06-11,Bruno,Kim
D263,2026-06-28,intake,dog,2025-12-27,Tilly,Duval
D254,2026-06-30,move,,,,Singh
C264,2026-06-30,intake,cat,2019-05-06,Basil,Ortiz
D265,2026-06-30,intake,dog,2022-10-17,Biscuit,Kim
C266,2026-06-30,intake,cat,2026-04-08,Nori,Duval
D157,2026-07-01,adoption,,,,
D246,2026-07-02,move,,,,Ortiz
D223,2026-07-03,move,,,,Duval
C267,2026-07-03,intake,cat,2025-12-02,Hank,Duval
D268,2026-07-05,intake,dog,2026-04-10,Ash,Moreau
C241,2026-07-06,death,,,,
D269,2026-07-06,intake,dog,2017-11-04,Basil,Walsh
D270,2026-07-07,intake,dog,2018-03-01,Sable,Novak
D271,2026-07-07,intake,dog,2019-10-28,Olive,Duval
D263,2026-07-08,return,,,,
D272,2026-07-10,intake,dog,2022-08-13,Mochi,Haddad
C244,2026-07-11,adoption,,,,
C267,2026-07-12,adoption,,,,
D273,2026-07-12,intake,dog,2025-09-14,Rufus,Novak
C274,2026-07-13,intake,cat,2021-08-17,Boone,Moreau
C121,2026-07-14,move,,,,Lee
D196,2026-07-14,adoption,,,,
D230,2026-07-15,move,,,,Lee
C275,2026-07-15,intake,cat,2020-12-11,Boone,Kim
D276,2026-07-16,intake,dog,2026-01-04,Tilly,Ortiz
C277,2026-07-16,intake,cat,2015-07-31,Poppy,Novak
D230,2026-07-17,adoption,,,,
C278,2026-07-17,intake,cat,2022-05-19,Duke,Haddad
C279,2026-07-17,intake,cat,2017-06-07,Duke,Okafor
C111,2026-07-18,adoption,,,,
D265,2026-07-18,adoption,,,,
C280,2026-07-18,intake,cat,2020-11-17,Boone,Novak
D281,2026-07-18,intake,dog,2026-02-23,Juniper,Lee
D282,2026-07-19,intake,dog,2013-12-29,Roscoe,Duval
C203,2026-07-20,adoption,,,,
C261,2026-07-20,adoption,,,,
D283,2026-07-21,intake,dog,2025-12-02,Fig,Kim
D284,2026-07-22,intake,dog,2020-10-18,Bruno,Walsh
C285,2026-07-22,intake,cat,2026-05-04,Rufus,Singh
D273,2026-07-23,adoption,,,,
C236,2026-07-24,move,,,,Novak
D286,2026-07-24,intake,dog,2020-07-23,Duke,Haddad
C287,2026-07-24,intake,cat,2025-10-05,Ziggy,Novak
D283,2026-07-25,adoption,,,,
D288,2026-07-28,intake,dog,2014-10-13,Mochi,Haddad
D271,2026-07-29,transfer,,,,
D281,2026-07-29,adoption,,,,
D248,2026-07-30,adoption,,,,
D253,2026-07-31,adoption,,,,
C266,2026-07-31,adoption,,,,
C289,2026-07-31,intake,cat,2020-06-16,Pepper,Haddad
C290,2026-07-31,intake,cat,2020-03-05,Sable,Ortiz
D256,2026-08-01,adoption,,,,
D270,2026-08-01,move,,,,Lee
D291,2026-08-01,intake,dog,2022-02-21,Sable,Lee
C244,2026-08-02,return,,,,Ortiz
C278,2026-08-02,return,,,,
D268,2026-08-04,adoption,,,,
C193,2026-08-05,adoption,,,,
D223,2026-08-06,death,,,,
C258,2026-08-07,move,,,,Moreau
C264,2026-08-07,move,,,,Haddad
D292,2026-08-08,intake,dog,2025-12-07,Juniper,Kim
C247,2026-08-10,adoption,,,,
C264,2026-08-10,transfer,,,,
D291,2026-08-10,adoption,,,,
C293,2026-08-13,intake,cat,2016-03-17,Marge,Haddad
D294,2026-08-14,intake,dog,2015-07-21,Hazel,Kim
C295,2026-08-16,intake,cat,2019-08-03,Juniper,Ortiz
D270,2026-08-17,death,,,,
D296,2026-08-18,intake,dog,2023-08-26,Goose,Moreau
C235,2026-08-19,move,,,,Lee
C275,2026-08-19,move,,,,Okafor
D297,2026-08-19,intake,dog,2022-09-27,Juniper,Walsh
C121,2026-08-20,adoption,,,,
C236,2026-08-20,transfer,,,,
D276,2026-08-22,adoption,,,,
C287,2026-08-22,adoption,,,,
D292,2026-08-22,adoption,,,,
D298,2026-08-22,intake,dog,2017-03-30,Cleo,Duval
C289,2026-08-23,adoption,,,,
D242,2026-08-24,adoption,,,,
D286,2026-08-24,move,,,,Ortiz
C275,2026-08-25,adoption,,,,
D299,2026-08-25,intake,dog,2026-03-14,Scout,Okafor
C247,2026-08-26,return,,,,Haddad
C300,2026-08-26,intake,cat,2021-08-26,Juniper,Ortiz
D301,2026-08-27,intake,dog,2021-03-23,Hank,Singh
D262,2026-08-28,adoption,,,,
D254,2026-08-30,adoption,,,,
C285,2026-08-31,adoption,,,,
D302,2026-08-31,intake,dog,2026-07-11,Maple,Okafor
C303,2026-08-31,intake,cat,2015-10-28,Ivy,Moreau
D304,2026-08-31,intake,dog,2019-08-05,Olive,Walsh
D305,2026-08-31,intake,dog,2020-06-21,Poppy,Ortiz
C285,2026-09-04,return,,,,Kim
D257,2026-09-05,adoption,,,,
C295,2026-09-05,transfer,,,,
D306,2026-09-09,intake,dog,2019-10-28,Goose,Ortiz
D302,2026-09-10,return,,,,
C307,2026-09-10,intake,cat,2020-09-18,Fig,Kim
C245,2026-09-11,adoption,,,,
D297,2026-09-12,transfer,,,,
D308,2026-09-12,intake,dog,2021-10-29,Fig,Singh
D296,2026-09-13,move,,,,Moreau
C309,2026-09-13,intake,cat,2017-06-16,Olive,Okafor
C310,2026-09-14,intake,cat,2014-11-16,Clover,Walsh
D311,2026-09-15,intake,dog,2026-03-20,Roscoe,Singh
C312,2026-09-15,intake,cat,2026-04-23,Gus,Duval
D313,2026-09-15,intake,dog,2026-07-13,Fern,Okafor
D314,2026-09-16,intake,dog,2019-04-12,Waffles,Novak
D305,2026-09-17,adoption,,,,
D298,2026-09-18,move,,,,Kim
D315,2026-09-18,intake,dog,2025-12-19,Biscuit,Okafor
C316,2026-09-19,intake,cat,2017-02-24,Olive,Walsh
D249,2026-09-20,adoption,,,,
C274,2026-09-20,adoption,,,,
C317,2026-09-21,intake,cat,2026-04-27,Goose,Haddad
D299,2026-09-22,adoption,,,,
D288,2026-09-24,adoption,,,,
C318,2026-09-26,intake,cat,2025-12-08,Tofu,Okafor
D301,2026-09-28,adoption,,,,
C319,2026-09-30,intake,cat,2018-04-22,Moose,Haddad
D320,2026-09-30,intake,dog,2026-06-11,Maple,Novak
