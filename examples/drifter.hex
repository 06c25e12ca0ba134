# One message on each line. The second was cut short.
7f9cf4757218a00fd5064023
7f9cf4757218a00fd506
7fa259598000
