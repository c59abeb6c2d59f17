11 components, drawn as 14 blocks
  [Feed A] is drawn 3 times, at 4:7, 4:38, 6:38
  [Feed B] is drawn 2 times, at 8:7, 8:38

Single failures that stop the service: 2
  1e-3  [Feed A]
  1e-4  [Router]

Double failures that stop the service: 8
  2.4e-5  [Chiller 1] + [Chiller 3]
  2.4e-5  [Chiller 2] + [Chiller 3]
  1.6e-5  [Chiller 1] + [Chiller 2]
  6e-6    [Carrier 1] + [Carrier 2]
  4e-6    [Chiller 1] + [Feed B]
  4e-6    [Chiller 2] + [Feed B]
  5e-7    [UPS 1] + [Feed B]
  2.5e-7  [UPS 1] + [UPS 2]

Components that make no difference to the service: [Diesel]

Availability: 99.8821%
Chance of being down: 1.179e-3
