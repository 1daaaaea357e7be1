PACKING LIST FOR TRAILER T-502
1 pallet, 3 cartons, 540 pieces

Invoice  Line  SKU      Origin  Pieces  Flag
INV-7    1     BOLT-M8  MX         400
INV-7    2     HINGE    MX          36
INV-7    3     LATCH    US          80
INV-7    -     HINGE    CN          24  ORIGIN MISMATCH: line 2 declares MX

Pallet  Carton  Notice   Invoice  SKU      Origin  Pieces
P2      C2      ASN-100  INV-7    BOLT-M8  MX         400
P2      C2      ASN-100  INV-7    HINGE    MX          36
P2      C3      ASN-100  INV-7    HINGE    CN          24
P2      C4      ASN-100  INV-7    LATCH    US          80
