# A line whose bales are sold on purity, and which is accepted on its recovery of PET.
unit t/h
materials paper pet other
machines screen optical qc

stream feed outside -> screen
stream fiber screen -> outside
stream unders screen -> optical
stream bottles optical -> outside
stream rest optical -> qc
stream return qc -> screen
stream residue qc -> outside

weigh feed total 22.042 +- 0.44
weigh fiber total 14.200 +- 0.28
weigh fiber pet 0.131 +- 0.02
weigh fiber other 0.330 +- 0.03
weigh bottles total 4.774 +- 0.1
weigh bottles paper 0.055 +- 0.02
weigh bottles other 0.128 +- 0.02
weigh return total 1.305 +- 0.03
weigh residue total 3.347 +- 0.07
weigh residue paper 0.576 +- 0.05
weigh residue pet 0.223 +- 0.02

purity pet in bottles at least 95%
purity pet + other in fiber at most 2%
recovery pet from feed to bottles at least 90%
recovery total from feed to fiber + bottles
recovery pet from feed to unders
