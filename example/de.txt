Tee ist fertig
Vorsicht, heiß!
