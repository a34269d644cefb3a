# A two-by-two cable between purl wales. Crossing it stretches one span to five needle spaces.
needles 12

> C tuck f1 b3 f5 f7 b9 f11
< C tuck f2 b4 f6 f8 b10 f12
> C knit f1-2 b3-4 f5-8 b9-10 f11-12
< C knit f1-2 b3-4 f5-8 b9-10 f11-12
> C knit f1-2 b3-4 f5-8 b9-10 f11-12

# Cross f5-6 over f7-8, by way of the back bed.
transfer f5-8
rack 2
transfer b5-6>f7-8
rack -2
transfer b7-8>f5-6
rack 0

< C knit f1-2 b3-4 f5-8 b9-10 f11-12
> C knit f1-2 b3-4 f5-8 b9-10 f11-12
< C knit f1-2 b3-4 f5-8 b9-10 f11-12
