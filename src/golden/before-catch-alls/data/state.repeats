חהZֽׁüÛz·ע(y¡־av²Jֹ	¹‏ֵ״ף®כ4÷