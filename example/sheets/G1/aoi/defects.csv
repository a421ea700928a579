picture,x,y,width,height,kind
dust.pbm,1700000,200000,30,20,이물
scratch.pbm,920000,300000,15000,40,긁힘
chip.pbm,1500000,1490000,800,600,깨짐
