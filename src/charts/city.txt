      arcade    ~~     bank   ##       # #
        A ......==......B      # #
  ~~~~~~~~~~~~~~~~~~~~~~~~~~~~~~~~~~~~~~~~~~~~~~
  ~~            ~~              ~~court C     ~~
  ~~          ..==........      ~~      ..    ~~
  ~~ exchange E ~~      ..      ~~      ..    ~~
~~~~          ..~~      F  fair ~~docks D     ~~
  ~~    ........~~~~~~~~~~~~~~~~~~~~~~~~~~~~~~~~~~
  ~~    ..      ~~      ##      ~~            ~~
  ~~    ..      ~~      ........==........    ~~
  ~~    G  gaol ~~ hall H       ~~  inn I     ~~
  ~~~~~~~~~~~~~~~~~~~~~~~~~~~~~~~~~~~~~~~~~~~~~~
         # #   ^ ^   # #        ~~     #
        ##                      ~~
