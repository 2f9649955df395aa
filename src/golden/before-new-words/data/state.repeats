Y²%Þ™L½¥{A/\Éç²A(o¶Â‰öœ²áöÃj±