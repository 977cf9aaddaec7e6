Policy,Client
MOT-1001,Acme Deliveries
HOM-2002,Priya Shah
LIA-3003,Bolt Builders
