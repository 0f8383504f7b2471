line,x,y
Ridge,588030,547160
Ridge,588270,547160
River,588030,547040
River,588150,547080
River,588270,547040
