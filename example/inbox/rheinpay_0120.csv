Datum;Stufe;Transaktion;Referenz;Betrag
20.01.2027;2;T2001;RP-881;980,00
