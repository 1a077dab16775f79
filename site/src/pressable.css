.pressable { display: contents }
