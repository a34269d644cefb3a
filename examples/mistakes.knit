# A swatch with five kinds of mistake.
needles 12

# Cast on, and knit a few rows.
> A tuck f1-11/2
< A tuck f2-12/2
> A knit f1-12
< A knit f1-12

# An unmarked eyelet: move f4 onto f5, and knit the empty needle.
transfer f4
rack 1
transfer b4>f5
rack 0
> A knit f1-12
< A knit f1-12

# The second color floats too far.
> B knit f1-2 f9-12
> A knit f3-8
< B knit f1-12
cut A

# f8 tucks once too often.
> B knit f1-7 f9-12 tuck f8
< B knit f1-7 f9-12 tuck f8
> B knit f1-7 f9-12 tuck f8
< B knit f1-12

# The bed is racked too early. At this offset b10 isn't opposite f10, and nothing is opposite f1.
rack 1
transfer f10>b10 f1
rack 0
> B knit f1-12
< B knit f1-12
