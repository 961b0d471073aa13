order,customer,drive,door,controller
E-1001,Harbor Hotel,traction,center,battery
E-1002,Town Library,hydraulic,side,relay
E-1003,North Tower,gearless,center,relay
