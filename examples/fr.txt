Convention sur les pêcheries du détroit du Nord

Article premier
Champ d'application

1. La présente Convention s'applique aux eaux situées au nord de 62 degrés de latitude. Elle vise tous les navires de plus de 12 mètres, quel que soit leur pavillon. Elle ne vise ni les navires de guerre ni les navires affectés à la recherche scientifique.

2. Aux fins de la présente Convention :
a) on entend par « captures » tous les poissons pris à bord ;
b) on entend par « campagne » la période allant du 1er mars au 31 octobre.

Article 2
Limites de capture

Le total des captures de cabillaud ne dépasse pas 14 500 tonnes par campagne. Toute Partie qui dépasse sa part de plus de 2,5 pour cent se voit déduire le double de l'excédent lors de la campagne suivante.

Article 3
Retrait

Toute Partie peut se retirer moyennant un préavis de 90 jours adressé au Dépositaire. Ses dettes impayées restent exigibles.
