$ --case 12 --solution
go to the parlour
step in the fireplace
go to the hall
go to the bathroom
take the mop
go to the hall
go to the parlour
hit the vase with the mop
go to the hall
go to the kitchen
take the cat
go to the garden
drop the cat
go to the kitchen
go to the hall
go to the study
take the ink
go to the hall
put the ink under the doormat
wait until 10:55
stop the clock
go to the kitchen
take the jam
go to the hall
go to the bathroom
spread the jam on the bathroom floor
go to the hall
go to the parlour
take the coal
go to the hall
go to the study
draw on the portrait with the coal
