%8°8´ŠÔçøÇn~¸÷k…ÁIrßA=-xØÊä¯õ[óM