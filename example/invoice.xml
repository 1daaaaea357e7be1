<?xml version="1.0" encoding="UTF-8"?>
<invoice id="INV-7">
  <pack sku="HINGE" unit="dozen" contains="12" of="piece"/>
  <line number="1" sku="BOLT-M8" quantity="1000" unit="piece" origin="MX"/>
  <line number="2" sku="HINGE" quantity="5" unit="dozen" origin="MX"/>
  <line number="3" sku="LATCH" quantity="100" unit="piece" origin="US"/>
</invoice>
