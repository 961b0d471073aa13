family,drive,door,controller
Tower,"traction,gearless","center,side","relay,battery"
Low rise,hydraulic,"side,swing",relay
