PACKING LIST FOR TRAILER T-501
1 pallet, 1 carton, 600 pieces

Invoice  Line  SKU      Origin  Pieces  Flag
INV-7    1     BOLT-M8  MX         600

Pallet  Carton  Notice   Invoice  SKU      Origin  Pieces
P1      C1      ASN-100  INV-7    BOLT-M8  MX         600
