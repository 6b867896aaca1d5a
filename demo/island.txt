~~~~~~~~~~~~~~~~
~~...TTT~~~~~.~~
~..~.TTTT.~~~~~~
~....TT^^...~TT~
~~.~~~T^^.~..TT~
~~.~.~TT..~~~.~~
~~.~~~~~..~~~~~~
~...T.~~~.~~.~~~
~~.TT.~.~~~~~.~~
~~~~~~~~~~~~~~~~
