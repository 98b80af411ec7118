from,to,limit
Upper,Lower,70
