REMAINING AT THE DOCK
1 pallet, 1 carton, 50 pieces

Invoice  Line  SKU      Origin  Pieces  Flag
INV-7    -     BOLT-M8  MX          50  SURPLUS

Pallet  Carton  Notice   Invoice  SKU      Origin  Pieces
HOLD    C5      ASN-100  INV-7    BOLT-M8  MX          50
