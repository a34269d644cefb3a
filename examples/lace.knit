# Two rows of eyelets. The second has one slip, which leaves a stitch on the back bed.
needles 12

> A knit f1-12
< A knit f1-12

# Move every fourth stitch onto the next, and knit the empty needles.
transfer f3-11/4
rack 1
transfer b3-11/4
rack 0
> A knit f1-12 eyelet f3-11/4
< A knit f1-12

# The same to the left, but b10 is forgotten.
transfer f2-10/4
rack -1
transfer b2-6/4
rack 0
> A knit f1-12 eyelet f2-10/4
< A knit f1-12

> A knit f1-12
< A knit f1-12
> A knit f1-12
< A knit f1-12
> A knit f1-12
