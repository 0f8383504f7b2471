nest,x,y
K1,588046.2,547158.9
K2,588121.7,547161.3
K3,588131.0,547162.4
K4,588039.0,547152.0
