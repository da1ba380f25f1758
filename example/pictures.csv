photographer,shoot,file,caption,tags
Ines Duarte,Marsh at dawn,marsh-01.jpg,A crane wades through the reeds,"crane, marsh, reeds, dawn"
Ines Duarte,Marsh at dawn,marsh-02.jpg,Two cranes and a heron at first light,"Crane, heron, bird, wildlife, dawn"
Ines Duarte,Marsh at dawn,marsh-03.jpg,Early mist,"crane, wetland, bank, moody"
Ines Duarte,Marsh at dawn,marsh-04.jpg,A tower crane on the building site behind the marsh,"crane, dawn"
Ines Duarte,Marsh at dawn,marsh-05.jpg,A kite circles over its nest,"kite, nest, plumage, river, bank, sunrise"
Ines Duarte,Marsh at dawn,marsh-06.jpg,Herons fishing from the bank,"herons, bank, stream, moody"
Tom Okafor,Night shift,dock-01.jpg,A crane lifts a container,"crane, container, port, night"
Tom Okafor,Night shift,dock-02.jpg,The crew waits below the crane,"crane, crew, hard-hat, cargo, port"
Tom Okafor,Night shift,dock-03.jpg,A paper crane left in the canteen,"crane, night"
Tom Okafor,Night shift,dock-04.jpg,A visitor on the slipway,"seal, wildlife, harbour"
Mei Tanaka,Street festival,fest-01.jpg,The band opens the evening,"bass, drummer, concert, dusk"
Mei Tanaka,Street festival,fest-02.jpg,Kids with a kite and other toys,"kite, kids, toys"
Mei Tanaka,Street festival,fest-03.jpg,Grilled bass and trout at a fish stall,"bass, street food"
