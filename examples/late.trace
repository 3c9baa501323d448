# A control task misses its deadline while a logger has the processor.
0 switch control
10 enter step
12 enter read_sensor
16 exit read_sensor
18 enter read_sensor
20 irq timer
45 iret timer
47 exit read_sensor
50 enter read_sensor
54 exit read_sensor
300 enter lock
302 switch logger
480 enter put_char
483 exit put_char
500 miss control
520 switch control
521 exit lock
530 exit step
900 lost 14
900 switch logger
950 exit flush
