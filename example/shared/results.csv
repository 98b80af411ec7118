participant,zone,side,volume,priority
Sam,Upper,sold,100,
Town,Lower,bought,30,1
Nuts,Lower,bought,20,2
Vines,Lower,bought,40,2
Hay,Lower,bought,10,
