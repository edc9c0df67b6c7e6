      arches        ^^                      ^
        A .................. brewery      ^^
  ~~~~~~~~~~~~~~~~~~~~~~~~B ..............
  ~~          ^^        ~~              ..
  ~~                    ~~              E  eyrie
~~~~                    ~~~~~~~~~~~~~~~~~~~~~~~~
  ~~            crane C ~~          ^^        ~~
  ~~       ^          ..==..........          ~~
  ~~~~~~~~~~~~~~~~~~~~~~~~   ^^   ..          ~~~~
  dairy D       ^^      ~~        ..          ~~
        ..              ~~        F  forge    ~~
    ^   ..............G ~~~~~~~~~~~~~~~~~~~~~~~~
                    granary       ^ ^   ~~
   ^    ^ ^                     ^^      ~~   ^^
