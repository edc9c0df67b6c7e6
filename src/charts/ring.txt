  ^^             ^
         abbey              bakery        ^^
          A ..................B           ^
      ~~~~~~~~~~~~~~~~~~~~~~~~~~~~~~~~~~~~~~
      ~~~~~~~~~~       ^                  ~~
      ~~~~~~    ^                chapel   ~~
~~~~~~~~                      ..........C ~~
      ~~     ^ ^     ^^       ..          ~~
      ~~            ............    ^^    ~~~~~~~~
      ~~   dovecote D                     ~~
      ~~~~~~~~~~~~~~~~~~~~~~~~~~~~~~~~~~~~~~
  ^^    E     ^                              ^^
       elms   ^ ^                      ^^
   ^               ^           ^          ^^
