# A screen takes paper out, and an optical sorter picks PET from the rest.
# What the sorter rejects goes back to the screen.
unit t/h
materials paper pet
machines screen optical

stream feed     outside -> screen
stream fiber    screen  -> outside
stream unders   screen  -> optical
stream bottles  optical -> outside
stream rejects  optical -> screen

weigh feed     total  20.3 +- 2%   scale infeed-belt
weigh feed     pet     6.2 +- 0.3
weigh fiber    total  17.1 +- 0.3  scale fiber-belt
weigh fiber    paper  13.8 +- 0.4
weigh fiber    pet     0.4 +- 0.1
weigh unders   total   8.4 +- 0.3  scale unders-belt
weigh bottles  total   5.9 +- 0.1  scale baler
weigh bottles  paper   0.2 +- 0.1
weigh rejects  total   2.3 +- 0.2  scale return-belt
