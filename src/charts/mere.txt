            alders      ~~
    ..........A ........==......B  boatyard
    ..        ~~~~~~~~~~~~~~~~~~~~~~         ^
    ..    ~~~~~~~~~~~~~~~~~~~~~~~~~~~~~~
    ..~~~~~~~~~~~~~~~~~~~~~~~~~~~~~~~~~~~~~~~~~~~~
gap G ~~~~~~~~~~~~~~ eyot   ~~~~~~~~~~~~~~~~
      ~~~~~~~~~~~~E ..........F ~~~~~~~~~~~~
      ~~~~~~~~~~~~~~~~  folly ~~~~~~~~~~~~~~ cove
~~~~~~~~~~~~~~~~~~~~~~~~~~~~~~~~~~~~~~~~~~~~C
      ~~~~~~~~~~~~~~~~~~~~~~~~~~~~~~~~~~~~~~..
          ~~~~~~~~~~~~~~~~~~~~~~~~~~~~~~    ..
   ^      H   ~~~~~~~~~~~~~~~~~~~~~~        ..
     ^   hide       ~~   ^^     D ............
                    ~~         decoy     ^
