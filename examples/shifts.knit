# Eyelets, a decrease at each edge and a bind-off, all made with shifts.
needles 7

> A knit f1-7
< A knit f1-7

shift 1 f2-5/3
> A knit f1-7 eyelet f2-5/3
< A knit f1-7

shift 1 f1-2
shift -1 f6-7
> A knit f2-6
< A knit f2-6

> A knit f2
shift 1 f2
> A knit f3
shift 1 f3
> A knit f4
shift 1 f4
> A knit f5
shift 1 f5
> A knit f6
cut A
drop f6
