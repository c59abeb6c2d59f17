# A standby data center. Power comes by either of two paths, any two chillers
# carry the heat load, and either carrier will do.

|  +--[Feed A]--+                 {--[Feed A]--[Chiller 1]--}                                |
|--+            +--[UPS 1]--+     {                         }                +--[Carrier 1]--|
|  +--[Diesel]--+           +-----{--[Feed A]--[Chiller 2]--}2/3--[Router]---+               |
|                           |     {                         }                +--[Carrier 2]--|
|-----[Feed B]-----[UPS 2]--+     {--[Feed B]--[Chiller 3]--}                                |

Feed A    = 0.001
Feed B    = 0.001
Diesel    = 2%
UPS 1     = 0.0005
UPS 2     = 0.0005
Chiller 1 = 0.004
Chiller 2 = 0.004
Chiller 3 = 0.006  # the older unit
Router    = 1e-4
Carrier 1 = 0.002
Carrier 2 = 0.003
